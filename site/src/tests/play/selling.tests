// Selling a panel.
import test_tabs { css }
import ../../paint/edges
import ../../rules/game { game_with }
import ../../rules/samples { full_game, panel_of, rose_row }
import ../helpers/readings { color_on }
import ../helpers/setups { open_game }
import ../helpers/steps { fire }

with test_tabs

test "a sale pays the offer, and the gallery keeps the whole panel with its crack" {
  set_time_limit(120s)
  tab = open_game(rose_row())
  expect not tab.is_visible("Sell")
  fire(tab)
  fire(tab)
  tab.click("Sell")
  expect tab.texts(css("#earned, #paid")) == ["$52 earned", "$52"]
  tab.click("Next order")
  expect tab.texts(css("#order h2, #laid")) == ["Poppy Field", "0 of 24"]

  tab.reload()
  tab.click("Gallery")
  expect tab.texts(css(".story")) == ["2 firings, 1 crack, sold for $52"]
  (x, y) = edges.crack_line(1)[3]
  expect [x - 2.0, x, x + 2.0].any(near => color_on(tab, ".wall canvas", near, y).r < 170)

  // B1 broke off, and is still rose. The bare sketch there would be much paler.
  shard = color_on(tab, ".wall canvas", 120, 20)
  expect shard.r > 220 and shard.g < 160
}

test "a double click sells once, and leaves the sale on show" {
  tab = open_game(full_game(firings: 3))
  tab.double_click("Sell")
  expect tab.texts(css("#earned, #paid")) == ["$274 earned", "$274"]
  expect tab.name_of(css(".stars")) == "1 of 3 stars" and tab.count(css(".stars .earned")) == 1
  expect tab.has_text(css("#remark"), "kitchen window")
  tab.reload()
  expect tab.texts(css("#earned, #paid")) == ["$274 earned", "$274"]
  expect tab.count(css("#fire, .scoop")) == 0 and tab.is_disabled("Undo")
}

test "a panel can't be sold out of a hot kiln, or with loose glass on it" {
  set_time_limit(120s)
  tab = open_game(full_game(firings: 1))
  tab.click("One more firing")
  expect tab.is_disabled("Sell")
  tab.click("Skip")
  tab.click(css("#scoop-0-0"))
  tab.click(css("#square-0"))
  expect tab.is_disabled("Sell")
  tab.click("Undo")
  expect tab.is_enabled("Sell")
}

test "a Northern Lights with no star gets faint praise, and the orders then go round again" {
  tab = open_game(game_with(panel_of(["ink1 ink1"]), order: :aurora))
  fire(tab)
  tab.click("Sell")
  expect tab.texts(css(".stars, #remark"))
    == ["☆☆☆", "Well. It will look better from across the room."]
  tab.click("Next order")
  expect tab.texts(css("#order h2, #laid")) == ["Sunset Lake", "0 of 24"]
}

import test_tabs { css, open_tab, wait }
import ./paint/edges
import ./rules/game { game_with }
import ./rules/samples { full_game, panel_of, rose_row }
import ./tests/helpers/readings { color_on }
import ./tests/helpers/setups { open_game, plant }
import ./tests/helpers/steps { download, fire }

with test_tabs

test "a sale pays the offer, and the gallery keeps the whole panel with its crack" {
  set_time_limit(120s)
  tab = open_game(rose_row())
  expect not tab.is_visible("Sell")
  fire(tab)
  fire(tab)
  tab.click("Sell")
  expect tab.texts(css("#earned, #paid")) == ["$52 earned", "$52"]
  tab.click("Next order")
  expect tab.texts(css("#order h2, #laid")) == ["Poppy Field", "0 of 24"]

  tab.reload()
  tab.click("Gallery")
  expect tab.texts(css(".story")) == ["2 firings, 1 crack, sold for $52"]
  (x, y) = edges.crack_line(1)[3]
  expect [x - 2.0, x, x + 2.0].any(near => color_on(tab, ".wall canvas", near, y).r < 170)

  // B1 broke off, and is still rose. The bare sketch there would be much paler.
  shard = color_on(tab, ".wall canvas", 120, 20)
  expect shard.r > 220 and shard.g < 160
}

test "a double click sells once, and leaves the sale on show" {
  tab = open_game(full_game(firings: 3))
  tab.double_click("Sell")
  expect tab.texts(css("#earned, #paid")) == ["$274 earned", "$274"]
  expect tab.name_of(css(".stars")) == "1 of 3 stars" and tab.count(css(".stars .earned")) == 1
  expect tab.has_text(css("#remark"), "kitchen window")
  tab.reload()
  expect tab.texts(css("#earned, #paid")) == ["$274 earned", "$274"]
  expect tab.count(css("#fire, .scoop")) == 0 and tab.is_disabled("Undo")
}

test "a panel can't be sold out of a hot kiln, or with loose glass on it" {
  set_time_limit(120s)
  tab = open_game(full_game(firings: 1))
  tab.click("One more firing")
  expect tab.is_disabled("Sell")
  tab.click("Skip")
  tab.click(css("#scoop-0-0"))
  tab.click(css("#square-0"))
  expect tab.is_disabled("Sell")
  tab.click("Undo")
  expect tab.is_enabled("Sell")
}

test "a sold panel can be saved as a picture" {
  set_time_limit(120s)
  tab = open_game(full_game(firings: 1))
  tab.click("Sell")
  _ = download(tab)
  [file] = tab.downloads() else panic("there should be one download")
  expect file.name == "sunset-lake.png" and file.body[1..4] == "PNG".bytes
  expect file.body.be32(16) == 1640 and file.body.size > 100_000
}

test "an empty gallery says how to fill it" {
  tab = open_tab("/")
  tab.click("Gallery")
  expect tab.has_text(css("dialog"), "Sell a panel")
}

test "the gallery lists the newest sales first, and adds them all up" {
  set_time_limit(120s)
  tab = open_tab("/")
  for seed in 0..10 {
    // A lone rose on A1 is 93% alike, so it fetches $9, or $13 if it's fired twice.
    var game = game_with(panel_of(["rose1"]), seed: seed)
    expect game.fire() and (seed < 9 or game.fire())
    plant(tab, game)
    tab.click("Sell")
    wait(1s)
  }

  tab.click("Gallery")
  expect tab.is_visible("10 panels sold, for $94") and tab.count(css(".story")) == 9
  expect tab.texts(css(".story"))[..2]
    == ["2 firings, 0 cracks, sold for $13", "1 firing, 0 cracks, sold for $9"]
  tab.click("Show older panels")
  expect tab.count(css(".story")) == 10
}

fn picture_of(row: Str, seed: Int) -> List<u8> {
  var game = game_with(panel_of([row]), seed: seed)
  expect game.fire() and game.offer().dollars == 9
  tab = open_game(game)
  tab.click("Sell")
  download(tab)
}

test "the saved picture follows the glass, even when the caption is the same" {
  set_time_limit(120s)
  picture = picture_of("rose1", 1)
  expect picture == picture_of("rose1", 2) and picture != picture_of(". rose1", 3)
}

test "a Northern Lights with no star gets faint praise, and the orders then go round again" {
  tab = open_game(game_with(panel_of(["ink1 ink1"]), order: :aurora))
  fire(tab)
  tab.click("Sell")
  expect tab.texts(css(".stars, #remark"))
    == ["☆☆☆", "Well. It will look better from across the room."]
  tab.click("Next order")
  expect tab.texts(css("#order h2, #laid")) == ["Sunset Lake", "0 of 24"]
}

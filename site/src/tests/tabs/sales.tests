// A panel is paid for once, whichever tabs sell it.
import test_tabs { css, open_tab, wait }
import ../../rules/samples { rose_row }
import ../helpers/readings { in_gallery, money }
import ../helpers/setups {
  earlier_id, lose_sale, open_fired_bench, open_game, plant_save, save_ahead_of_gallery,
  stored_save,
}
import ../helpers/steps { fire, lay, scrap }

with test_tabs

test "one tab can sell while another still shows the firing, and the panel is paid for once" {
  set_time_limit(120s)
  first = open_game(rose_row())
  second = open_tab("/")
  fire(first)
  first.click("One more firing")
  second.click("Sell")
  first.click("Skip")
  for tab in [first, second] {
    expect tab.texts(css("#earned, #paid")) == ["$52 earned", "$52"]
      and tab.count(css("#fire")) == 0
  }
}

test "a tab that missed a sale can't get the same panel paid for again" {
  tab = open_game(rose_row())
  fire(tab)
  unsold = stored_save(tab)
  tab.click("Sell")
  wait(1s)

  // The other tab saves the game as it last saw it.
  plant_save(tab, unsold)
  expect tab.texts(css(".choices button")) == ["Save picture", "Next order"]
  tab.click("Gallery")
  expect tab.is_visible("1 panel sold, for $55")
}

test "if two tabs sell one panel, the sale that was saved first stands in both" {
  set_time_limit(120s)
  is_game_saved = each(false, true)
  first = open_game(rose_row())
  fire(first)
  second = open_tab("/")
  first.set_storage_full(true)
  fire(first)
  first.click("Sell")
  expect first.texts(css("#paid")) == ["$52"]
  second.set_storage_full(not is_game_saved)
  second.click("Sell")
  second.set_storage_full(false)
  wait(6s)
  first.set_storage_full(false)
  wait(12s)
  for tab in [first, second, open_tab("/")] {
    expect tab.texts(css("#earned, #paid")) == ["$55 earned", "$55"]
  }
}

test "a sale that comes back with a game is paid once, however many tabs open it and play on" {
  set_time_limit(120s)
  save = save_ahead_of_gallery()
  (first, second) = (open_tab("/", browser: "reopened"), open_tab("/", browser: "reopened"))
  plant_save(first, save)
  lay(first, 0, 1)
  lay(second, 1, 2)
  wait(6s)
  lay(first, 2, 3)

  // Once the gallery has the sale, it no longer takes up room beside the game.
  expect not stored_save(first).contains("sold_at")
  second.reload()
  for tab in [first, second] {
    expect money(tab)[0] == "$55 earned" and in_gallery(tab, "h3") == ["Sunset Lake ☆☆☆"]
  }
}

test "a sale that's waiting for room is saved as soon as another tab saves a later game" {
  set_time_limit(120s)
  first = open_game(rose_row())
  fire(first)
  second = open_tab("/")
  first.set_storage_full(true)
  first.click("Sell")
  first.set_storage_full(false)
  scrap(second)
  first.reload()
  expect first.texts(css("#earned, #order h2")) == ["$55 earned", "Red Mesa"]
}

test "a sale after a loss adds its whole price in every tab, even if its game couldn't be saved" {
  set_time_limit(120s)
  first = open_fired_bench()
  lose_sale(first, earlier_id)
  second = open_tab("/")
  first.set_storage_full(true)
  first.click("Sell")
  first.set_storage_full(false)
  wait(6s)
  first.reload()
  for tab in [first, second] { expect money(tab) == ["$37 earned", "$37 to spend"] }
}

import json
import test_tabs { css, open_blank_tab, open_tab, wait }
import ./rules/game { game_with }
import ./rules/samples { panel_of, rose_row }
import ./tests/helpers/readings { money }
import ./tests/helpers/setups { open_bench, open_game, plant_save, reload_with, stored_save }
import ./tests/helpers/steps { fire, lay, lay_fluxed, start_over }

with test_tabs

test "a tray that's half laid is still there after a reload" {
  tab = open_tab("/")
  tab.click("rose 2")
  tab.click(css("#square-3"))
  tab.reload()
  expect tab.name_of(css("#square-3")) == "D1: rose 2"
  expect tab.texts(css(".scoop")) == ["1 teal", "3 plum", "1 teal"]
}

test "a saved panel shows its numbers, and a risk on each seam where they differ" {
  tab = open_game(game_with(panel_of(["rose1 rose1 amber6", "ink4"])))
  expect tab.texts(css(".expansion")) == ["1", "1", "6", "4"]
  expect tab.texts(css(".risk")) == ["50%", "30%"]
}

test "two tabs play the same game, and Undo can't erase the other's move" {
  (first, second) = (open_tab("/"), open_tab("/"))
  first.click(css("#scoop-0-0"))
  second.click(css("#scoop-2-3"))
  first.click(css("#square-0"))
  expect second.count(css(".scoop[aria-pressed=true]")) == 0
  second.click(css("#scoop-0-0"))
  second.click(css("#square-1"))
  expect first.count(css(".expansion")) == 2 and first.is_disabled("Undo")
}

test "a game that an earlier version of the page saved is carried on" {
  tab = open_blank_tab()
  tab.store(:local, "game", json.encode(rose_row()))
  tab.visit("/")
  fire(tab)
  tab.reload()
  expect tab.texts(css(".firings .done")) == ["$55"]
}

// The page saved this when it still let all seven firings go on an unfinished panel.
const spent_game: Str = embed "spent_game.json"

test "a saved game that has spent seven firings on four squares still opens, and can be sold" {
  tab = open_tab("/")
  reload_with(tab, spent_game)
  expect [0, 7, 13, 14].map(at => tab.name_of(css("#square-{at}")))
    == ["A1: rose 2", "B2: teal 1", "B3: teal 1", "C3: plum 3"]
  expect tab.count(css(".expansion")) == 4
  expect tab.texts(css("#offer, #piece, #likeness")) == ["$29", "2 of 24", "59%"]
  expect tab.has_text(css("#prompt"), "It's time to sell.")
  expect not tab.has_text(css("main"), "waits for")
  tab.click("Sell")
  expect tab.texts(css("#earned, #paid")) == ["$29 earned", "$29"]
}

test "a save that can't be read gives a new game" {
  tab = open_tab("/")
  plant_save(tab, `{"order": "moon"}`)
  tab.reload()
  expect tab.count(css(".scoop")) == 12
}

test "a save whose dice disagree with its cracks gives a new game" {
  tab = open_game(rose_row())
  fire(tab)
  save = stored_save(tab)
  plant_save(tab, save.replace(`"roll":2,"has_cracked":false`, `"roll":0,"has_cracked":true`))
  tab.reload()
  expect tab.texts(css("#laid")) == ["0 of 24"]
}

test "the game goes on when the storage is full" {
  tab = open_tab("/")
  tab.set_storage_full(true)
  tab.click("rose 2")
  tab.click(css("#square-0"))
  tab.click(css("#square-1"))
  expect tab.texts(css(".expansion")) == ["2", "1"]
}

test "the kiln fires under a notice when the game can't be saved, and a reload takes that back" {
  tab = open_game(rose_row())
  expect not tab.has_text(css("body"), "saved")
  tab.set_storage_full(true)
  fire(tab)
  expect tab.texts(css("#offer")) == ["$55"] and tab.has_text(css("body"), "saved")
  tab.reload()
  expect tab.texts(css("#laid, .firings .done")) == ["6 of 24"]
}

test "the sound stays off after a reload" {
  tab = open_tab("/")
  tab.click("Mute")
  tab.reload()
  expect tab.is_visible("Unmute")
}

test "one tab can sell while another still shows the firing, and the panel is paid for once" {
  set_time_limit(120s)
  first = open_game(rose_row())
  second = open_tab("/")
  fire(first)
  first.click("One more firing")
  second.click("Sell")
  first.click("Skip")
  for tab in [first, second] {
    expect tab.texts(css("#earned, #paid")) == ["$52 earned", "$52"]
      and tab.count(css("#fire")) == 0
  }
}

test "a tab that missed a sale can't get the same panel paid for again" {
  tab = open_game(rose_row())
  fire(tab)
  unsold = stored_save(tab)
  tab.click("Sell")
  wait(1s)

  // The other tab saves the game as it last saw it.
  plant_save(tab, unsold)
  expect tab.texts(css(".choices button")) == ["Save picture", "Next order"]
  tab.click("Gallery")
  expect tab.is_visible("1 panel sold, for $55")
}

test "each tab shows or hides its own numbers, but muting one mutes both" {
  set_time_limit(120s)
  (first, second) = (open_tab("/"), open_tab("/"))
  lay(first, 0, 4)
  fire(first)
  for shown_in_first in [0, 4, 0] {
    expect [first, second].map(tab => tab.texts(css(".expansion")).size) == [shown_in_first, 4]
    first.press("n")
  }

  expect second.is_visible("Mute")
  first.click("Mute")
  expect second.is_visible("Unmute")
}

test "a damaged save forgets what scrapped panels cost, so the purse rises" {
  set_time_limit(120s)
  tab = open_bench(earned: 74)
  lay_fluxed(tab, 0, 3)
  start_over(tab)
  expect money(tab) == ["$74 earned", "$44 to spend"]
  save = stored_save(tab)
  reload_with(tab, save.first_bytes(100))
  expect money(tab) == ["$74 earned", "$74 to spend"]
}

import json
import test_tabs { css, open_blank_tab, open_tab }
import ./rules/game { game_with }
import ./rules/samples { panel_of, rose_row }
import ./tests/helpers/readings { money }
import ./tests/helpers/setups { open_bench, open_game, plant_save, reload_with, stored_save }
import ./tests/helpers/steps { fire, lay_fluxed, start_over }

with test_tabs

test "a tray that's half laid is still there after a reload" {
  tab = open_tab("/")
  tab.click("rose 2")
  tab.click(css("#square-3"))
  tab.reload()
  expect tab.name_of(css("#square-3")) == "D1: rose 2"
  expect tab.texts(css(".scoop")) == ["1 teal", "3 plum", "1 teal"]
}

test "a saved panel shows its numbers, and a risk on each seam where they differ" {
  tab = open_game(game_with(panel_of(["rose1 rose1 amber6", "ink4"])))
  expect tab.texts(css(".expansion")) == ["1", "1", "6", "4"]
  expect tab.texts(css(".risk")) == ["50%", "30%"]
}

test "a game that an earlier version of the page saved is carried on" {
  tab = open_blank_tab()
  tab.store(:local, "game", json.encode(rose_row()))
  tab.visit("/")
  fire(tab)
  tab.reload()
  expect tab.texts(css(".firings .done")) == ["$55"]
}

// The page saved this when it still let all seven firings go on an unfinished panel.
const spent_game: Str = embed "spent_game.json"

test "a saved game that has spent seven firings on four squares still opens, and can be sold" {
  tab = open_tab("/")
  reload_with(tab, spent_game)
  expect [0, 7, 13, 14].map(at => tab.name_of(css("#square-{at}")))
    == ["A1: rose 2", "B2: teal 1", "B3: teal 1", "C3: plum 3"]
  expect tab.count(css(".expansion")) == 4
  expect tab.texts(css("#offer, #piece, #likeness")) == ["$29", "2 of 24", "59%"]
  expect tab.has_text(css("#prompt"), "It's time to sell.")
  expect not tab.has_text(css("main"), "waits for")
  tab.click("Sell")
  expect tab.texts(css("#earned, #paid")) == ["$29 earned", "$29"]
}

test "a save that can't be read gives a new game" {
  tab = open_tab("/")
  plant_save(tab, `{"order": "moon"}`)
  tab.reload()
  expect tab.count(css(".scoop")) == 12
}

test "a save whose dice disagree with its cracks gives a new game" {
  tab = open_game(rose_row())
  fire(tab)
  save = stored_save(tab)
  plant_save(tab, save.replace(`"roll":2,"has_cracked":false`, `"roll":0,"has_cracked":true`))
  tab.reload()
  expect tab.texts(css("#laid")) == ["0 of 24"]
}

test "the game goes on when the storage is full" {
  tab = open_tab("/")
  tab.set_storage_full(true)
  tab.click("rose 2")
  tab.click(css("#square-0"))
  tab.click(css("#square-1"))
  expect tab.texts(css(".expansion")) == ["2", "1"]
}

test "the kiln fires under a notice when the game can't be saved, and a reload takes that back" {
  tab = open_game(rose_row())
  expect not tab.has_text(css("body"), "saved")
  tab.set_storage_full(true)
  fire(tab)
  expect tab.texts(css("#offer")) == ["$55"] and tab.has_text(css("body"), "saved")
  tab.reload()
  expect tab.texts(css("#laid, .firings .done")) == ["6 of 24"]
}

test "the sound stays off after a reload" {
  tab = open_tab("/")
  tab.click("Mute")
  tab.reload()
  expect tab.is_visible("Unmute")
}

test "a damaged save forgets what scrapped panels cost, so the purse rises" {
  set_time_limit(120s)
  tab = open_bench(earned: 74)
  lay_fluxed(tab, 0, 3)
  start_over(tab)
  expect money(tab) == ["$74 earned", "$44 to spend"]
  save = stored_save(tab)
  reload_with(tab, save.first_bytes(100))
  expect money(tab) == ["$74 earned", "$74 to spend"]
}

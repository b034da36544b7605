// A saved game that can't be read, or that can't be true.
import test_tabs { css, open_tab }
import ../../rules/samples { rose_row }
import ../helpers/readings { money }
import ../helpers/setups { open_bench, open_game, plant_save, reload_with, stored_save }
import ../helpers/steps { fire, lay_fluxed, start_over }

with test_tabs

test "a save that can't be read gives a new game" {
  tab = open_tab("/")
  plant_save(tab, `{"order": "moon"}`)
  tab.reload()
  expect tab.count(css(".scoop")) == 12
}

test "a save whose dice disagree with its cracks gives a new game" {
  tab = open_game(rose_row())
  fire(tab)
  save = stored_save(tab)
  plant_save(tab, save.replace(`"roll":2,"has_cracked":false`, `"roll":0,"has_cracked":true`))
  tab.reload()
  expect tab.texts(css("#laid")) == ["0 of 24"]
}

test "a damaged save forgets what scrapped panels cost, so the purse rises" {
  set_time_limit(120s)
  tab = open_bench(earned: 74)
  lay_fluxed(tab, 0, 3)
  start_over(tab)
  expect money(tab) == ["$74 earned", "$44 to spend"]
  save = stored_save(tab)
  reload_with(tab, save.first_bytes(100))
  expect money(tab) == ["$74 earned", "$74 to spend"]
}

// Playing by keyboard.
import test_tabs { css, open_tab }
import ../../rules/samples { rose_row }
import ../helpers/readings { money }
import ../helpers/setups { open_bench, open_game }

with test_tabs

test "a tray can be drafted, laid and fired with the keyboard alone" {
  tab = open_tab("/")
  for key in ["2", "2", "left", "enter", "right"] { tab.press(key) }
  expect tab.name_of(css("#square-0")) == "A1: rose 2" and tab.texts(css(".risk")) == ["10%"]
  for key in ["enter", "down", "enter", "ctrl+z", "down", "enter", "left", "enter"] {
    tab.press(key)
  }

  expect [1, 13, 12].map(at => tab.name_of(css("#square-{at}")))
    == ["B1: teal 1", "B3: plum 3", "A3: teal 1"]
  tab.press("f")
  expect tab.count(css(".die")) == 2
}

test "S and X step through the stains and the fluxes, as far as the purse allows" {
  set_time_limit(120s)
  tab = open_bench(earned: 19)
  for key in ["s", "1", "s", "x", "x"] { tab.press(key) }
  expect tab.name_of(css("#scoop-0-0")) == "plum 3"

  // Round to rose again, which takes the stain off.
  for key in ["s", "s", "s", "s", "s", "enter", "right"] { tab.press(key) }
  expect tab.name_of(css("#square-0")) == "A1: rose 3" and tab.texts(css(".risk")) == ["20%"]
  for key in ["x", "x", "s"] { tab.press(key) }
  expect tab.count(css(".risk")) == 0
  tab.press("enter")
  expect tab.name_of(css("#square-1")) == "B1: teal 3" and money(tab)[1] == "$4 to spend"
}

test "a supply's button can be pressed with a key, which leads back to the panel" {
  tab = open_bench()
  tab.press("1")
  tab.press_in("Stain ink", "space")
  tab.press_in("Flux 4", "enter")
  expect tab.texts(css("#laid")) == ["0 of 24"]
  tab.press("enter")
  expect tab.name_of(css("#square-0")) == "A1: ink 4"
}

test "Escape puts a scoop down, and a tray that's gone has nothing to pick" {
  tab = open_tab("/")
  for key in ["2", "enter", "escape", "1", "right", "enter"] { tab.press(key) }
  expect tab.texts(css("#laid")) == ["1 of 24"]
}

test "holding F down fires only once" {
  tab = open_game(rose_row())
  tab.key_down("f")
  tab.click("Skip")
  tab.key_repeat("f")
  expect tab.count(css(".die")) == 0
}

test "the keys do nothing behind the help" {
  tab = open_game(rose_row())
  tab.click("How to play")
  expect tab.count(css("dialog")) == 1
  tab.press("f")
  tab.press("escape")
  expect tab.count(css("dialog, .die")) == 0
}

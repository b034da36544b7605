// Dragging a scoop, by mouse and by finger.
import test_tabs { BrowserTab, css, open_tab }
import ../helpers/readings { money }
import ../helpers/setups { open_bench }

with test_tabs

fn drag(tab: BrowserTab, scoop: Str, to: Str, x: F64 = 30.0) {
  tab.hover(scoop)
  tab.pointer_down()
  tab.point_at(css(to), x, 30.0)
  tab.pointer_up()
}

test "a whole tray can be dragged to the panel, which leaves nothing in hand" {
  tab = open_tab("/")
  drag(tab, "plum 3", "#square-17")
  expect tab.name_of(css("#square-17")) == "F3: plum 3"
  for square in 0..3 { drag(tab, css("#scoop-1-0"), "#square-{square}") }
  expect tab.texts(css("#laid")) == ["4 of 24"] and tab.count(css(".scoop[aria-pressed=true]")) == 0
  tab.click(css("#scoop-0-0"))
  expect tab.count(css(".scoop[aria-pressed=true]")) == 1
}

test "a scoop that's dropped beside the panel isn't laid" {
  tab = open_tab("/")
  drag(tab, "plum 3", "#square-6", x: -8.0)
  expect tab.texts(css("#laid")) == ["0 of 24"] and tab.count(css(".dragged")) == 0
}

test "dragging the held scoop keeps its supplies, and dragging another drops them" {
  tab = open_bench()
  for target in [css("#scoop-0-3"), "Stain ink", "Flux 2"] { tab.click(target) }
  drag(tab, css("#scoop-0-3"), "#square-6", x: -8.0)
  drag(tab, css("#scoop-0-3"), "#square-0")
  expect tab.name_of(css("#square-0")) == "A1: ink 2"
  tab.click("Stain plum")
  drag(tab, css("#scoop-0-1"), "#square-1")
  expect tab.name_of(css("#square-1")) == "B1: teal 1" and money(tab)[1] == "$40 to spend"
}

test "on a phone, a scoop can be treated by taps and dragged by a finger" {
  tab = open_bench()
  tab.resize(390, 800)
  for target in [css("#scoop-0-3"), "Stain ink", "Flux 2"] { tab.tap(target) }
  tab.finger_down(css("#scoop-0-3"), 20.0, 20.0)
  tab.finger_move(css("#prompt"), 20.0, 5.0)
  expect tab.texts(css(".dragged")) == ["2"]
  tab.finger_move(css("#square-7"), 20.0, 20.0)
  tab.finger_up()
  expect tab.name_of(css("#square-7")) == "B2: ink 2"
  expect money(tab) == ["$55 earned", "$40 to spend"]
}

test "a finger's drag that's interrupted lays nothing, and taps still work" {
  tab = open_tab("/")
  tab.finger_down("plum 3", 20.0, 20.0)
  tab.finger_move(css("#prompt"), 20.0, 5.0)
  expect tab.count(css(".dragged")) == 1
  tab.finger_move(css("#square-7"), 20.0, 20.0)
  expect tab.count(css(".previewed")) == 1
  tab.cancel_touch()
  expect tab.texts(css("#laid")) == ["0 of 24"] and tab.count(css(".dragged, .previewed")) == 0

  tab.tap("rose 2")
  tab.tap(css("#square-0"))
  expect tab.name_of(css("#square-0")) == "A1: rose 2"
}

// What's left after a reload, or after the browser is killed.
import test_tabs { BrowserTab, TabStorageArea, css, open_tab }
import ../../rules/samples { rose_row }
import ../helpers/readings { game_shown, money }
import ../helpers/setups { open_game }
import ../helpers/steps { fire }

with test_tabs

test "a tray that's half laid is still there after a reload" {
  tab = open_tab("/")
  tab.click("rose 2")
  tab.click(css("#square-3"))
  tab.reload()
  expect tab.name_of(css("#square-3")) == "D1: rose 2"
  expect tab.texts(css(".scoop")) == ["1 teal", "3 plum", "1 teal"]
}

test "the sound stays off after a reload" {
  tab = open_tab("/")
  tab.click("Mute")
  tab.reload()
  expect tab.is_visible("Unmute")
}

test "a reload in the middle of a bad firing doesn't undo it" {
  tab = open_game(rose_row())
  fire(tab)
  tab.click("One more firing")
  tab.reload()
  expect tab.texts(css(".firings .done")) == ["$55", "$52"]
}

// A killed browser can lose a minute of what was saved in these areas, and no test here plays for
// that long.
fn kill_and_reopen(tab: BrowserTab) {
  areas: [TabStorageArea] = [:local, :session, :device, :tab]
  for area in areas {
    for key in tab.stored_keys(area) { tab.store(area, key, none, is_heard: false) }
  }

  tab.reload()
}

test "a killed browser loses neither the glass nor a firing" {
  tab = open_tab("/")
  tab.click(css("#scoop-0-0"))
  for square in 0..4 { tab.click(css("#square-{square}")) }
  fire(tab)
  kill_and_reopen(tab)
  expect tab.count(css(".expansion")) == 4 and tab.count(css(".firings .done")) == 1
}

test "whatever the last move was, a killed browser comes back to the same game" {
  set_time_limit(120s)
  tab = open_tab("/")
  turns: List<List<Text>> = [
    [css("#scoop-0-0"), css("#square-0")],
    [css("#scoop-0-0"), css("#square-5"), "Undo"],
    [css("#scoop-0-0"), css("#square-1"), css("#square-2"), css("#square-3")],
    ["Fire the kiln", "Skip"],
    ["Sell"],
    ["Next order"],
    ["Orders", "Start Red Mesa"],
  ]
  for clicks in turns {
    for target in clicks { tab.click(target) }
    before = game_shown(tab) + money(tab)
    kill_and_reopen(tab)
    expect game_shown(tab) + money(tab) == before
  }
}

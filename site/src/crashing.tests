// What's left after the browser is killed.
import test_tabs { BrowserTab, TabStorageArea, css, open_tab }
import ./page_helpers { fire }

with test_tabs

// A killed browser can lose a minute of what was saved in these areas, and no test here plays for
// that long.
fn kill_and_reopen(tab: BrowserTab) {
  areas: [TabStorageArea] = [:local, :session, :device, :tab]
  for area in areas {
    for key in tab.stored_keys(area) { tab.store(area, key, none, is_heard: false) }
  }

  tab.reload()
}

test "a killed browser loses neither the glass nor a firing" {
  tab = open_tab("/")
  tab.click(css("#scoop-0-0"))
  for square in 0..4 { tab.click(css("#square-{square}")) }
  fire(tab)
  kill_and_reopen(tab)
  expect tab.count(css(".expansion")) == 4 and tab.count(css(".firings .done")) == 1
}

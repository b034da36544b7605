// The question about scrapping, while another tab plays the same game.
import test_tabs { BrowserTab, css, open_tab }
import ./page_helpers { fire, lay, lay_fluxed, open_bench }

with test_tabs

fn ask_to_scrap(tab: BrowserTab) {
  for target in ["Orders", "Start Red Mesa"] { tab.click(target) }
}

test "the question goes, and no order starts, once another tab has sold the panel" {
  set_time_limit(120s)
  first = open_tab("/")
  lay(first, 0, 4)
  fire(first)
  second = open_tab("/")
  ask_to_scrap(first)
  expect first.count(css("dialog.confirm")) == 1
  second.click("Sell")
  expect first.count(css("dialog.confirm")) == 0
  expect first.texts(css("#order h2")) == ["Sunset Lake"] and first.count(css("#paid")) == 1
  second.click("Next order")
  lay(second, 0, 6)
  for tab in [first, second] {
    expect tab.texts(css("#order h2, #laid")) == ["Poppy Field", "6 of 24"]
    expect tab.count(css("dialog.confirm")) == 0
  }
}

test "the question keeps up with what another tab spends, and all of that is lost once" {
  set_time_limit(120s)
  first = open_bench()
  second = open_tab("/")
  lay(first, 0, 1)
  ask_to_scrap(first)
  expect not first.has_text(css("dialog.confirm"), "supplies")
  lay_fluxed(second, 1, 3)
  expect first.has_text(css("dialog.confirm"), "The $15 that")
  first.click("Scrap it")
  for tab in [first, second] {
    expect tab.texts(css("#purse, #order h2, #laid")) == ["$40 to spend", "Red Mesa", "0 of 24"]
    expect tab.count(css("dialog")) == 0
  }
}

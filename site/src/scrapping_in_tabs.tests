// The question about scrapping, while another tab plays the same game.
import json
import test_tabs { BrowserTab, css, open_tab }
import ./page_helpers { fire, lay, lay_fluxed, full_game, open_bench, open_game, rose_row, scrap }

with test_tabs

fn ask_to_scrap(tab: BrowserTab) {
  for target in ["Orders", "Start Red Mesa"] { tab.click(target) }
}

test "the question goes, and no order starts, once another tab has sold the panel" {
  set_time_limit(120s)
  first = open_tab("/")
  lay(first, 0, 4)
  fire(first)
  second = open_tab("/")
  ask_to_scrap(first)
  expect first.count(css("dialog.confirm")) == 1
  second.click("Sell")
  expect first.count(css("dialog.confirm")) == 0
  expect first.texts(css("#order h2")) == ["Sunset Lake"] and first.count(css("#paid")) == 1
  second.click("Next order")
  lay(second, 0, 6)
  for tab in [first, second] {
    expect tab.texts(css("#order h2, #laid")) == ["Poppy Field", "6 of 24"]
    expect tab.count(css("dialog.confirm")) == 0
  }
}

test "the question keeps up with what another tab spends, and all of that is lost once" {
  set_time_limit(120s)
  first = open_bench()
  second = open_tab("/")
  lay(first, 0, 1)
  ask_to_scrap(first)
  expect not first.has_text(css("dialog.confirm"), "supplies")
  lay_fluxed(second, 1, 3)
  expect first.has_text(css("dialog.confirm"), "The $15 that")
  first.click("Scrap it")
  for tab in [first, second] {
    expect tab.texts(css("#purse, #order h2, #laid")) == ["$40 to spend", "Red Mesa", "0 of 24"]
    expect tab.count(css("dialog")) == 0
  }
}

test "the question doesn't pass to the glass that another tab lays in its panel's place" {
  set_time_limit(120s)
  ways: List<List<Text>> = [
    ["Start over", "Clear it"],
    ["Orders", "Start Sunset Lake", "Scrap it"],
    ["Undo"],
  ]
  way = ways[each(0..ways.size)]
  (first, second) = (open_tab("/"), open_tab("/"))
  lay(second, 0, 1)
  ask_to_scrap(first)
  for target in way { second.click(target) }
  lay(second, 0, 2)
  expect first.count(css("dialog.confirm")) == 0
  expect first.texts(css("#order h2, #laid")) == ["Sunset Lake", "2 of 24"]
  for target in ["Start Red Mesa", "Scrap it"] { first.click(target) }
  expect second.texts(css("#order h2, #laid")) == ["Red Mesa", "0 of 24"]
}

test "the question goes with its panel even while that panel's firing is being shown" {
  set_time_limit(120s)
  is_sold = each(false, true)
  first = open_game(rose_row())
  second = open_tab("/")
  first.click("Fire the kiln")
  ask_to_scrap(first)
  expect first.count(css("dialog.confirm")) == 1
  if is_sold { second.click("Sell") } else { scrap(second) }
  expect first.count(css("dialog.confirm")) == 0
}

test "a yes scraps nothing in a tab that hasn't heard that its panel was replaced" {
  tab = open_game(rose_row())
  ask_to_scrap(tab)
  tab.store(:unsent, "game", json.encode(full_game()), is_heard: false)
  tab.click("Scrap it")
  expect tab.texts(css("#order h2, #laid")) == ["Sunset Lake", "24 of 24"]
}

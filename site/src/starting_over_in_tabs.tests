// Starting over while another tab plays the same game, or while saves fail.
import test_tabs { css, open_tab, wait }
import ./page_helpers { fire, full_game, lay, lay_fluxed, money, open_bench, open_game, start_over }
import ./rules/game { Game }

with test_tabs

test "a second tab follows a panel that's started over" {
  set_time_limit(120s)
  first = open_game(full_game(firings: 1))
  second = open_tab("/")
  start_over(first)
  dealt = Game(:lake, 3).trays.flat_map(tray => tray)
  for tab in [first, second] {
    expect tab.texts(css("#order h2, #laid")) == ["Sunset Lake", "0 of 24"]
    expect tab.texts(css(".scoop")) == dealt.map(scoop => "{scoop.expansion} {scoop.pigment.name}")
  }
}

test "the question goes, and nothing happens, once another tab has sold the panel" {
  set_time_limit(120s)
  first = open_game(full_game(firings: 1))
  second = open_tab("/")
  first.click("Start over")
  expect first.count(css("dialog")) == 1
  second.click("Sell")
  for tab in [first, second] {
    expect tab.texts(css("#paid")) == ["$176"] and tab.count(css("dialog")) == 0
  }
}

test "the question doesn't pass to the glass that another tab lays in its panel's place" {
  set_time_limit(120s)
  ways: List<List<Text>> = [
    ["Start over", "Clear it"],
    ["Orders", "Start Sunset Lake", "Scrap it"],
    ["Undo"],
  ]
  way = ways[each(0..ways.size)]
  (first, second) = (open_tab("/"), open_tab("/"))
  lay(second, 0, 1)
  first.click("Start over")
  for target in way { second.click(target) }
  lay(second, 0, 2)
  expect first.count(css("dialog")) == 0 and first.texts(css("#laid")) == ["2 of 24"]
  start_over(first)
  expect second.texts(css("#laid")) == ["0 of 24"]
}

test "the question keeps up with what another tab spends, and all of that is lost once" {
  set_time_limit(120s)
  first = open_bench()
  second = open_tab("/")
  lay_fluxed(first, 0, 1)
  first.click("Start over")
  expect first.has_text(css("dialog.confirm"), "The $5 that")
  lay_fluxed(second, 1, 2)
  expect first.has_text(css("dialog.confirm"), "The $15 that")
  lay(second, 2, 3)
  first.click("Clear it")
  for tab in [first, second] {
    expect tab.texts(css("#purse, #laid")) == ["$40 to spend", "0 of 24"]
    expect tab.is_disabled("Undo") and tab.count(css("dialog")) == 0
  }
}

test "a tab whose save is failing can't start over a panel that another tab has replaced" {
  set_time_limit(120s)
  (first, second) = (open_tab("/"), open_tab("/"))
  lay(first, 0, 1)
  first.set_storage_full(true)
  lay(first, 1, 2)
  first.set_storage_full(false)
  first.click("Start over")
  lay(second, 9, 10)
  expect first.count(css("dialog")) == 1
  for target in ["Orders", "Start Red Mesa", "Scrap it"] { second.click(target) }
  expect first.count(css("dialog")) == 0 and first.is_disabled("Start over")
  lay(first, 2, 3)
  for tab in [first, second] {
    expect tab.texts(css("#order h2, #laid")) == ["Red Mesa", "1 of 24"]
    expect tab.is_enabled("Start over")
  }
}

test "a panel that was never saved can be started over, until another tab saves an older one" {
  set_time_limit(120s)
  (first, second) = (open_tab("/"), open_tab("/"))
  lay(first, 0, 1)
  first.set_storage_full(true)
  for target in ["Orders", "Start Red Mesa", "Scrap it"] { first.click(target) }
  dealt = first.texts(css(".scoop"))
  lay(first, 0, 1)
  start_over(first)
  expect first.texts(css(".scoop")) == dealt
  lay(first, 0, 1)
  first.click("Start over")
  first.set_storage_full(false)
  lay(second, 1, 2)
  expect first.count(css("dialog")) == 0
  for tab in [first, second] {
    expect tab.texts(css("#order h2, #laid")) == ["Sunset Lake", "2 of 24"]
  }
}

test "if starting over wasn't saved, the old panel comes back beside the new one's sale, paid once" {
  set_time_limit(120s)
  tab = open_bench(game: Game(:lake, 77))
  dealt = tab.texts(css(".scoop"))
  lay_fluxed(tab, 0, 2)
  tab.set_storage_full(true)
  start_over(tab)
  lay(tab, 0, 4)
  fire(tab)
  tab.click("Sell")
  price = tab.texts(css("#paid"))[0][1..].to_int() else panic("that isn't a price")
  sums = ["${55 + price} earned", "${40 + price} to spend"]
  tab.set_storage_full(false)
  wait(6s)
  tab.reload()
  expect money(tab) == sums and tab.texts(css("#laid")) == ["2 of 24"]
  start_over(tab)
  expect money(tab) == sums and tab.texts(css(".scoop")) == dealt
}

test "the question stays while another tab fires, and a yes stops that firing being shown" {
  set_time_limit(120s)
  first = open_bench()
  second = open_tab("/")
  lay(first, 0, 4)
  first.click("Start over")
  second.click("Fire the kiln")
  expect first.is_visible("Clear it") and second.count(css(".die")) == 2
  first.click("Clear it")
  for tab in [first, second] {
    expect tab.texts(css("#laid")) == ["0 of 24"] and tab.count(css(".die")) == 0
  }
}

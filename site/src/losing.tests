// The browser can lose sales from the gallery, and still have the saved game.
import test_tabs { BrowserTab, css, open_tab }
import ./page_helpers { fire, lay, lay_fluxed, money, open_bench, start_over }
import ./rules/game { Game }

with test_tabs

fn says_sales_are_gone(tab: BrowserTab) -> Bool {
  tab.has_text(css("body"), "Earlier sales are gone")
}

fn bench(tab: BrowserTab) -> List<Text> {
  tab.texts(css("#order h2, .scoop, .offer, .firings .done, .log"))
}

fn sell(tab: BrowserTab) -> Int {
  tab.click("Sell")
  tab.texts(css("#paid"))[0][1..].to_int() else panic("that isn't a price")
}

test "a lost gallery is mentioned, and costs neither the panel nor any of its price" {
  set_time_limit(120s)
  before = open_bench(earned: 130, game: Game(:lake, 77))
  lay_fluxed(before, 0, 3)
  start_over(before)
  lay_fluxed(before, 0, 2)
  lay(before, 2, 24)
  fire(before)
  expect money(before) == ["$130 earned", "$85 to spend"] and not says_sales_are_gone(before)

  tab = open_tab("/", browser: "damaged")
  tab.store(:unsent, "game", before.stored(:unsent, "game"), is_heard: false)
  tab.reload()
  expect bench(tab) == bench(before) and says_sales_are_gone(tab)
  expect money(tab) == ["$0 earned", "$0 to spend"] and not tab.has_text(css("body"), "You owe")

  price = sell(tab)
  expect tab.texts(css("#offer, #paid")) == before.texts(css("#offer"))
  for _ in 0..2 {
    expect money(tab) == ["${price} earned", "${price} to spend"]
    expect tab.texts(css("#outcome span"))[0] == "Supplies $15"
    tab.reload()
  }
}

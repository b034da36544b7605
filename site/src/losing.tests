// The browser can lose sales from the gallery, and still have the saved game.
import test_tabs { BrowserTab, css, open_tab }
import ./page_helpers { fire, hang, lay, lay_fluxed, money, open_bench, open_game, start_over }
import ./rules/game { Game }

with test_tabs

fn says_sales_are_gone(tab: BrowserTab) -> Bool {
  tab.has_text(css("body"), "Earlier sales are gone")
}

fn bench(tab: BrowserTab) -> List<Text> {
  tab.texts(css("#order h2, .scoop, .offer, .firings .done, .log"))
}

fn sell(tab: BrowserTab) -> Int {
  tab.click("Sell")
  tab.texts(css("#paid"))[0][1..].to_int() else panic("that isn't a price")
}

test "a lost gallery is mentioned, and costs neither the panel nor any of its price" {
  set_time_limit(120s)
  before = open_bench(earned: 130, game: Game(:lake, 77))
  lay_fluxed(before, 0, 3)
  start_over(before)
  lay_fluxed(before, 0, 2)
  lay(before, 2, 24)
  fire(before)
  expect money(before) == ["$130 earned", "$85 to spend"] and not says_sales_are_gone(before)

  tab = open_tab("/", browser: "damaged")
  tab.store(:unsent, "game", before.stored(:unsent, "game"), is_heard: false)
  tab.reload()
  expect bench(tab) == bench(before) and says_sales_are_gone(tab)
  expect money(tab) == ["$0 earned", "$0 to spend"] and not tab.has_text(css("body"), "You owe")

  price = sell(tab)
  expect tab.texts(css("#offer, #paid")) == before.texts(css("#offer"))
  for _ in 0..2 {
    expect money(tab) == ["${price} earned", "${price} to spend"]
    expect tab.texts(css("#outcome span"))[0] == "Supplies $15"
    tab.reload()
  }
}

// Each sale's price, and how many supplies it used. They cost $0, $30 and $5, so one is at a loss.
const sales: List<(Int, Size)> = [(100, 0), (20, 3), (60, 1)]

test "whichever sales are lost, the panel stays, the rest pay for all supplies, and nothing is owed" {
  set_time_limit(120s)
  is_lost = [each(false, true), each(false, true), each(false, true)]
  tab = open_game(Game(:lake, 77))
  for seed, (dollars, supplies_used) in sales {
    hang(tab, seed, dollars, supplies_used: supplies_used)
  }

  lay_fluxed(tab, 0, 2)
  start_over(tab)
  lay_fluxed(tab, 0, 3)
  lay(tab, 3, 4)
  fire(tab)
  shown = bench(tab)

  // One is damaged so that it can't be read, and the others vanish.
  var earned = 0
  for seed, (dollars, _) in sales {
    if not is_lost[seed] {
      earned += dollars
    } else if seed == 2 {
      tab.store_file("sales/{seed}", "spoiled".bytes)
    } else {
      tab.store_file("sales/{seed}", none)
    }
  }

  tab.reload()
  purse = max(earned - (30 + 5) - 15 - 30, 0)
  expect bench(tab) == shown and says_sales_are_gone(tab) == is_lost.has(true)
  expect money(tab) == ["${earned} earned", "${purse} to spend"]
  expect not tab.has_text(css("body"), "You owe")

  price = sell(tab)
  tab.click("Next order")
  tab.reload()
  expect price > 0 and money(tab) == ["${earned + price} earned", "${purse + price} to spend"]
}

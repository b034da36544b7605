// The browser can lose sales from the gallery, and still have the saved game.
import test_tabs { css, open_tab, wait }
import ../../rules/game { Game }
import ../../rules/samples { bench_game, sale_for }
import ../helpers/readings { game_shown, money, says_sales_are_gone }
import ../helpers/setups {
  damage_sale, earlier_id, hang, lose_sale, open_bench, open_fired_bench, open_game, reload_with,
  stored_save,
}
import ../helpers/steps { fire, lay, lay_fluxed, play_bench, sell, start_over }

with test_tabs

test "a lost gallery is mentioned, and costs neither the panel nor any of its price" {
  set_time_limit(120s)
  before = open_bench(earned: 130, game: Game(:lake, 77))
  lay_fluxed(before, 0, 3)
  start_over(before)
  lay_fluxed(before, 0, 2)
  lay(before, 2, 24)
  fire(before)
  expect money(before) == ["$130 earned", "$85 to spend"] and not says_sales_are_gone(before)

  tab = open_tab("/", browser: "damaged")
  reload_with(tab, stored_save(before))
  expect game_shown(tab) == game_shown(before) and says_sales_are_gone(tab)
  expect money(tab) == ["$0 earned", "$0 to spend"] and not tab.has_text(css("body"), "You owe")

  price = sell(tab)
  expect tab.texts(css("#offer, #paid")) == before.texts(css("#offer"))
  for _ in 0..2 {
    expect money(tab) == ["${price} earned", "${price} to spend"]
    expect tab.texts(css("#outcome span"))[0] == "Supplies $15"
    tab.reload()
  }
}

// Each sale's price, and how many supplies it used. They cost $0, $30 and $5, so one is at a loss.
const sales: List<(Int, Size)> = [(100, 0), (20, 3), (60, 1)]

test "whichever sales are lost, the panel stays, the rest pay for all supplies, and nothing is owed" {
  set_time_limit(120s)
  is_lost = [each(false, true), each(false, true), each(false, true)]
  tab = open_game(Game(:lake, 77))
  for seed, (dollars, supplies_used) in sales {
    hang(tab, "{seed}", sale_for(dollars, supplies_used: supplies_used))
  }

  lay_fluxed(tab, 0, 2)
  start_over(tab)
  lay_fluxed(tab, 0, 3)
  lay(tab, 3, 4)
  fire(tab)
  shown = game_shown(tab)

  // One is damaged so that it can't be read, and the others vanish.
  var earned = 0
  for seed, (dollars, _) in sales {
    if not is_lost[seed] {
      earned += dollars
    } else if seed == 2 {
      damage_sale(tab, "{seed}")
    } else {
      lose_sale(tab, "{seed}")
    }
  }

  tab.reload()
  purse = max(earned - (30 + 5) - 15 - 30, 0)
  expect game_shown(tab) == shown and says_sales_are_gone(tab) == is_lost.has(true)
  expect money(tab) == ["${earned} earned", "${purse} to spend"]
  expect not tab.has_text(css("body"), "You owe")

  price = sell(tab)
  tab.click("Next order")
  tab.reload()
  expect price > 0 and money(tab) == ["${earned + price} earned", "${purse + price} to spend"]
}

test "the news of a loss stays until it's dismissed, and isn't given again once the game has moved on" {
  set_time_limit(120s)
  tab = open_fired_bench()
  lose_sale(tab, earlier_id)
  for target in ["Sell", "Next order"] { tab.click(target) }
  wait(1m)
  expect says_sales_are_gone(tab) and money(tab) == ["$37 earned", "$37 to spend"]
  tab.click("OK")
  lay_fluxed(tab, 0, 1)
  expect not says_sales_are_gone(tab)
  tab.reload()
  expect not says_sales_are_gone(tab) and money(tab) == ["$37 earned", "$32 to spend"]

  lose_sale(tab, bench_game().id())
  expect says_sales_are_gone(tab) and money(tab) == ["$0 earned", "$0 to spend"]
  expect tab.texts(css("#laid")) == ["1 of 24"] and not tab.has_text(css("body"), "You owe")
}

test "if a sale that seemed lost comes back, the purse is exact again" {
  set_time_limit(120s)
  tab = open_fired_bench()
  lose_sale(tab, earlier_id)
  tab.click("Sell")
  expect says_sales_are_gone(tab)
  hang(tab, earlier_id, sale_for(55))
  expect money(tab) == ["$92 earned", "$42 to spend"] and not says_sales_are_gone(tab)
}

test "the sale of the panel that's still on the bench isn't lost, but is filed again" {
  set_time_limit(120s)
  tab = open_fired_bench()
  tab.click("Sell")
  wait(6s)
  lose_sale(tab, bench_game().id())
  expect money(tab) == ["$92 earned", "$42 to spend"] and not says_sales_are_gone(tab)
}

test "a panel isn't given up while a sale that may have paid for it can't be read" {
  tab = open_bench()
  play_bench(tab, 0, 3)
  damage_sale(tab, earlier_id)
  tab.reload()
  expect tab.texts(css("#purse, #laid")) == ["$0 to spend", "3 of 24"]
}

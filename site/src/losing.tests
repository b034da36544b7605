// The browser can lose sales from the gallery, and still have the saved game.
import json
import test_tabs { css, open_tab, wait }
import ./rules/game { Game }
import ./rules/samples { bench_game, sale_for, treated_game }
import ./tests/helpers/readings { game_shown, money, says_sales_are_gone }
import ./tests/helpers/setups {
  damage_sale, earlier_id, hang, lose_sale, open_bench, open_fired_bench, open_game, reload_with,
  stored_save,
}
import ./tests/helpers/steps { fire, lay, lay_fluxed, sell, start_over }

with test_tabs

test "a lost gallery is mentioned, and costs neither the panel nor any of its price" {
  set_time_limit(120s)
  before = open_bench(earned: 130, game: Game(:lake, 77))
  lay_fluxed(before, 0, 3)
  start_over(before)
  lay_fluxed(before, 0, 2)
  lay(before, 2, 24)
  fire(before)
  expect money(before) == ["$130 earned", "$85 to spend"] and not says_sales_are_gone(before)

  tab = open_tab("/", browser: "damaged")
  reload_with(tab, stored_save(before))
  expect game_shown(tab) == game_shown(before) and says_sales_are_gone(tab)
  expect money(tab) == ["$0 earned", "$0 to spend"] and not tab.has_text(css("body"), "You owe")

  price = sell(tab)
  expect tab.texts(css("#offer, #paid")) == before.texts(css("#offer"))
  for _ in 0..2 {
    expect money(tab) == ["${price} earned", "${price} to spend"]
    expect tab.texts(css("#outcome span"))[0] == "Supplies $15"
    tab.reload()
  }
}

// Each sale's price, and how many supplies it used. They cost $0, $30 and $5, so one is at a loss.
const sales: List<(Int, Size)> = [(100, 0), (20, 3), (60, 1)]

test "whichever sales are lost, the panel stays, the rest pay for all supplies, and nothing is owed" {
  set_time_limit(120s)
  is_lost = [each(false, true), each(false, true), each(false, true)]
  tab = open_game(Game(:lake, 77))
  for seed, (dollars, supplies_used) in sales {
    hang(tab, "{seed}", sale_for(dollars, supplies_used: supplies_used))
  }

  lay_fluxed(tab, 0, 2)
  start_over(tab)
  lay_fluxed(tab, 0, 3)
  lay(tab, 3, 4)
  fire(tab)
  shown = game_shown(tab)

  // One is damaged so that it can't be read, and the others vanish.
  var earned = 0
  for seed, (dollars, _) in sales {
    if not is_lost[seed] {
      earned += dollars
    } else if seed == 2 {
      damage_sale(tab, "{seed}")
    } else {
      lose_sale(tab, "{seed}")
    }
  }

  tab.reload()
  purse = max(earned - (30 + 5) - 15 - 30, 0)
  expect game_shown(tab) == shown and says_sales_are_gone(tab) == is_lost.has(true)
  expect money(tab) == ["${earned} earned", "${purse} to spend"]
  expect not tab.has_text(css("body"), "You owe")

  price = sell(tab)
  tab.click("Next order")
  tab.reload()
  expect price > 0 and money(tab) == ["${earned + price} earned", "${purse + price} to spend"]
}

test "the news of a loss stays until it's dismissed, and isn't given again once the game has moved on" {
  set_time_limit(120s)
  tab = open_fired_bench()
  lose_sale(tab, earlier_id)
  for target in ["Sell", "Next order"] { tab.click(target) }
  wait(1m)
  expect says_sales_are_gone(tab) and money(tab) == ["$37 earned", "$37 to spend"]
  tab.click("OK")
  lay_fluxed(tab, 0, 1)
  expect not says_sales_are_gone(tab)
  tab.reload()
  expect not says_sales_are_gone(tab) and money(tab) == ["$37 earned", "$32 to spend"]

  lose_sale(tab, bench_game().id())
  expect says_sales_are_gone(tab) and money(tab) == ["$0 earned", "$0 to spend"]
  expect tab.texts(css("#laid")) == ["1 of 24"] and not tab.has_text(css("body"), "You owe")
}

test "if a sale that seemed lost comes back, the purse is exact again" {
  set_time_limit(120s)
  tab = open_fired_bench()
  lose_sale(tab, earlier_id)
  tab.click("Sell")
  expect says_sales_are_gone(tab)
  hang(tab, earlier_id, sale_for(55))
  expect money(tab) == ["$92 earned", "$42 to spend"] and not says_sales_are_gone(tab)
}

test "the sale of the panel that's still on the bench isn't lost, but is filed again" {
  set_time_limit(120s)
  tab = open_fired_bench()
  tab.click("Sell")
  wait(6s)
  lose_sale(tab, bench_game().id())
  expect money(tab) == ["$92 earned", "$42 to spend"] and not says_sales_are_gone(tab)
}

test "an older save tells that sales are gone if the rest couldn't have paid for its supplies" {
  set_time_limit(120s)
  var game = treated_game()
  expect game.fire()
  save = json.encode(game).replace(`"order"`, `"scrapped":[{"seed":1,"dollars":30}],"order"`)
  left = each(0, 79, 80)
  tab = open_tab("/")
  if left > 0 { hang(tab, earlier_id, sale_for(left)) }
  reload_with(tab, save)
  expect says_sales_are_gone(tab) == (left < 80)
  expect tab.texts(css("#purse, #offer")) == ["$0 to spend", "$37"]
  tab.click("Sell")
  tab.reload()
  expect money(tab) == ["${left + 37} earned", "$37 to spend"]
}

// The page saved this after the steps in the second test below.
const save_with_lost_sales: Str = embed "old_saves/before_the_sweep.lost_sales.json"

test "a save that has written off two sales opens with no notice, and is exact once they're back" {
  set_time_limit(120s)
  tab = open_tab("/")
  reload_with(tab, save_with_lost_sales)
  expect tab.texts(css("#earned, #purse, #next-price, #laid"))
    == ["$0 earned", "$0 to spend", "Next supply: $20", "4 of 24"]
  expect not says_sales_are_gone(tab)
  hang(tab, "0", sale_for(100))
  hang(tab, "1", sale_for(60, supplies_used: 1))
  expect money(tab) == ["$160 earned", "$110 to spend"]
}

test "the page still writes that save as it did, so a tab that was left open can read it" {
  set_time_limit(120s)
  tab = open_game(Game(:lake, 77))
  hang(tab, "0", sale_for(100))
  hang(tab, "1", sale_for(60, supplies_used: 1))
  lay_fluxed(tab, 0, 2)
  start_over(tab)
  lay_fluxed(tab, 0, 3)
  expect money(tab) == ["$160 earned", "$110 to spend"]
  for seed in 0..2 { lose_sale(tab, "{seed}") }
  tab.reload()
  lay(tab, 3, 4)
  expect stored_save(tab) == save_with_lost_sales.trim()
}

// The page saved this on finding that one sale of $55 couldn't have paid for $80 of supplies.
const save_with_unnamed_loss: Str = embed "old_saves/before_the_sweep.unnamed_loss.json"

test "a loss that an older save couldn't name stays written off, with no second notice" {
  set_time_limit(120s)
  tab = open_tab("/")
  hang(tab, earlier_id, sale_for(55))
  reload_with(tab, save_with_unnamed_loss)
  expect money(tab) == ["$55 earned", "$0 to spend"] and not says_sales_are_gone(tab)
  lay(tab, 5, 6)
  expect stored_save(tab).ends_with(`"lost":{"unknown":0},"forgiven":25}`)
  hang(tab, "1000", sale_for(40))
  tab.reload()
  expect money(tab) == ["$95 earned", "$40 to spend"] and not says_sales_are_gone(tab)
}

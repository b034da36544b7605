// A supply is paid for once, whichever saves fail.
import test_tabs { css, wait }
import ./rules/game { Game }
import ./rules/samples { bench_game }
import ./tests/helpers/readings { in_gallery, money }
import ./tests/helpers/setups { damage_sale, earlier_id, lose_sale, open_bench }
import ./tests/helpers/steps {
  fire, lay, lay_fluxed, play_bench, scrap, sell, sell_mesa_at_a_loss, start_over,
}

with test_tabs

test "after a sale with the storage full, the purse pays for just the supplies that come back" {
  set_time_limit(120s)
  has_room = each(false, true)
  tab = open_bench()
  play_bench(tab, 0, 2)
  tab.set_storage_full(true)
  play_bench(tab, 2, 4)
  fire(tab)
  tab.click("Sell")
  expect money(tab) == ["$92 earned", "$42 to spend"]
  tab.set_storage_full(not has_room)
  wait(6s)
  tab.reload()
  if has_room {
    expect money(tab) == ["$92 earned", "$42 to spend"]
    expect tab.texts(css("#outcome span")) == ["Supplies $50", "Loss $13"]
    expect in_gallery(tab, ".story")[0] == "1 firing, 0 cracks, sold for $37, supplies $50"
  } else {
    expect money(tab) + tab.texts(css("#laid")) == ["$55 earned", "$50 to spend", "2 of 24"]
  }
}

test "a scrapping that wasn't saved brings the panel back, and it's paid for once either way" {
  set_time_limit(120s)
  is_saved_later = each(false, true)
  tab = open_bench()
  play_bench(tab, 0, 3)
  tab.set_storage_full(true)
  scrap(tab)
  expect money(tab) == ["$55 earned", "$40 to spend"]
  tab.set_storage_full(false)
  if is_saved_later { lay(tab, 0, 1) }
  tab.reload()
  expect tab.texts(css("#purse, #laid"))
    == ["$40 to spend", if is_saved_later { "1 of 24" } else { "3 of 24" }]
}

test "a saved panel whose refund was spent on a later sale comes back only if it can be paid for" {
  set_time_limit(120s)
  earned = each(50, 65)
  tab = open_bench(earned: earned)
  play_bench(tab, 0, 3)
  tab.set_storage_full(true)
  for _ in 0..2 { tab.click("Undo") }
  price = sell_mesa_at_a_loss(tab)
  tab.set_storage_full(false)
  wait(6s)
  tab.reload()
  expect tab.texts(css("#earned, #purse, #laid")) == [
    "${earned + price} earned",
    "${price} to spend",
    if earned == 50 { "0 of 24" } else { "3 of 24" },
  ]

  lay(tab, 8, 9)
  tab.reload()
  expect tab.texts(css("#purse, #laid"))
    == ["${price} to spend", if earned == 50 { "1 of 24" } else { "4 of 24" }]
}

test "a panel that was paid for by a sale that the gallery has yet to get comes back with it" {
  set_time_limit(120s)
  tab = open_bench(earned: 50)
  tab.set_storage_full(true)
  play_bench(tab, 0, 4)
  fire(tab)
  for target in ["Sell", "Next order", css("#scoop-0-0")] { tab.click(target) }
  tab.press("x")
  tab.set_storage_full(false)
  tab.click(css("#square-0"))
  tab.set_storage_full(true)
  lose_sale(tab, bench_game().id())
  tab.reload()
  expect tab.texts(css("#earned, #purse, #laid")) == ["$87 earned", "$32 to spend", "1 of 24"]
}

test "a panel isn't given up while a sale that may have paid for it can't be read" {
  tab = open_bench()
  play_bench(tab, 0, 3)
  damage_sale(tab, earlier_id)
  tab.reload()
  expect tab.texts(css("#purse, #laid")) == ["$0 to spend", "3 of 24"]
}

test "if starting over wasn't saved, the old panel comes back beside the new one's sale, paid once" {
  set_time_limit(120s)
  tab = open_bench(game: Game(:lake, 77))
  dealt = tab.texts(css(".scoop"))
  lay_fluxed(tab, 0, 2)
  tab.set_storage_full(true)
  start_over(tab)
  lay(tab, 0, 4)
  fire(tab)
  price = sell(tab)
  sums = ["${55 + price} earned", "${40 + price} to spend"]
  tab.set_storage_full(false)
  wait(6s)
  tab.reload()
  expect money(tab) == sums and tab.texts(css("#laid")) == ["2 of 24"]
  start_over(tab)
  expect money(tab) == sums and tab.texts(css(".scoop")) == dealt
}

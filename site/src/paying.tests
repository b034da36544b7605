// A supply is paid for once, whichever saves fail.
import test_tabs { css, open_tab, wait }
import ./rules/game { Game }
import ./rules/samples { bench_game }
import ./tests/helpers/readings { in_gallery, money }
import ./tests/helpers/setups { damage_sale, earlier_id, lose_sale, open_bench }
import ./tests/helpers/steps {
  fire, lay, lay_fluxed, play_bench, scrap, sell, sell_mesa_at_a_loss, start_over,
}

with test_tabs

test "after a sale with the storage full, the purse pays for just the supplies that come back" {
  set_time_limit(120s)
  has_room = each(false, true)
  tab = open_bench()
  play_bench(tab, 0, 2)
  tab.set_storage_full(true)
  play_bench(tab, 2, 4)
  fire(tab)
  tab.click("Sell")
  expect money(tab) == ["$92 earned", "$42 to spend"]
  tab.set_storage_full(not has_room)
  wait(6s)
  tab.reload()
  if has_room {
    expect money(tab) == ["$92 earned", "$42 to spend"]
    expect tab.texts(css("#outcome span")) == ["Supplies $50", "Loss $13"]
    expect in_gallery(tab, ".story")[0] == "1 firing, 0 cracks, sold for $37, supplies $50"
  } else {
    expect money(tab) + tab.texts(css("#laid")) == ["$55 earned", "$50 to spend", "2 of 24"]
  }
}

test "a scrapping that wasn't saved brings the panel back, and it's paid for once either way" {
  set_time_limit(120s)
  is_saved_later = each(false, true)
  tab = open_bench()
  play_bench(tab, 0, 3)
  tab.set_storage_full(true)
  scrap(tab)
  expect money(tab) == ["$55 earned", "$40 to spend"]
  tab.set_storage_full(false)
  if is_saved_later { lay(tab, 0, 1) }
  tab.reload()
  expect tab.texts(css("#purse, #laid"))
    == ["$40 to spend", if is_saved_later { "1 of 24" } else { "3 of 24" }]
}

test "a saved panel whose refund was spent on a later sale comes back only if it can be paid for" {
  set_time_limit(120s)
  earned = each(50, 65)
  tab = open_bench(earned: earned)
  play_bench(tab, 0, 3)
  tab.set_storage_full(true)
  for _ in 0..2 { tab.click("Undo") }
  price = sell_mesa_at_a_loss(tab)
  tab.set_storage_full(false)
  wait(6s)
  tab.reload()
  expect tab.texts(css("#earned, #purse, #laid")) == [
    "${earned + price} earned",
    "${price} to spend",
    if earned == 50 { "0 of 24" } else { "3 of 24" },
  ]

  lay(tab, 8, 9)
  tab.reload()
  expect tab.texts(css("#purse, #laid"))
    == ["${price} to spend", if earned == 50 { "1 of 24" } else { "4 of 24" }]
}

test "a panel that was paid for by a sale that the gallery has yet to get comes back with it" {
  set_time_limit(120s)
  tab = open_bench(earned: 50)
  tab.set_storage_full(true)
  play_bench(tab, 0, 4)
  fire(tab)
  for target in ["Sell", "Next order", css("#scoop-0-0")] { tab.click(target) }
  tab.press("x")
  tab.set_storage_full(false)
  tab.click(css("#square-0"))
  tab.set_storage_full(true)
  lose_sale(tab, bench_game().id())
  tab.reload()
  expect tab.texts(css("#earned, #purse, #laid")) == ["$87 earned", "$32 to spend", "1 of 24"]
}

test "a panel isn't given up while a sale that may have paid for it can't be read" {
  tab = open_bench()
  play_bench(tab, 0, 3)
  damage_sale(tab, earlier_id)
  tab.reload()
  expect tab.texts(css("#purse, #laid")) == ["$0 to spend", "3 of 24"]
}

test "a tab that couldn't save follows what another tab spends, and can't spend it again" {
  set_time_limit(120s)
  first = open_bench()
  second = open_tab("/")
  first.set_storage_full(true)
  play_bench(first, 0, 2)
  first.set_storage_full(false)
  play_bench(second, 0, 3)
  for tab in [first, second] {
    expect tab.texts(css("#purse, #laid")) == ["$40 to spend", "3 of 24"]
  }

  expect first.is_disabled("Undo") and second.is_enabled("Undo")

  scrap(second)
  lay(first, 0, 1)
  second.reload()
  for tab in [first, second] {
    expect tab.texts(css("#purse, #order h2, #laid")) == ["$40 to spend", "Red Mesa", "1 of 24"]
  }
}

test "a tab that couldn't save follows another even if they've spent the same" {
  set_time_limit(120s)
  first = open_bench()
  play_bench(first, 0, 2)
  second = open_tab("/")
  first.set_storage_full(true)
  lay(first, 2, 4)
  first.set_storage_full(false)
  lay(second, 9, 10)
  expect first.texts(css("#purse, #laid")) == ["$50 to spend", "3 of 24"]
  expect first.name_of(css("#square-9")) == "D2: rose 6" and first.is_disabled("Undo")
}

test "if an unsaved sale has spent the money for another tab's supplies, that panel gives way" {
  set_time_limit(120s)
  first = open_bench(earned: 50)
  second = open_tab("/")
  first.set_storage_full(true)
  price = sell_mesa_at_a_loss(first)
  first.set_storage_full(false)
  for target in [css("#scoop-0-3"), "Stain rose", "Flux 1", css("#square-0")] {
    second.click(target)
  }

  for tab in [first, second] {
    expect tab.texts(css("#purse, #order h2, #laid"))
      == ["${price} to spend", "Sunset Lake", "0 of 24"]
  }
}

test "a panel that one tab has sold and another has scrapped is paid for once" {
  set_time_limit(120s)
  first = open_bench()
  play_bench(first, 0, 4)
  fire(first)
  second = open_tab("/")
  first.set_storage_full(true)
  first.click("Sell")
  first.set_storage_full(false)
  scrap(second)
  for tab in [first, second, open_tab("/")] { expect money(tab) == ["$92 earned", "$42 to spend"] }
}

test "if two tabs sell one panel with different supplies, both show the one that's paid for" {
  set_time_limit(120s)
  first = open_bench()
  second = open_tab("/")
  for tab in [first, second] { tab.set_storage_full(true) }
  play_bench(first, 0, 4)
  play_bench(second, 0, 2)
  lay(second, 2, 4)
  for tab in [first, second] {
    fire(tab)
    tab.click("Sell")
  }

  for tab in [first, second] { tab.set_storage_full(false) }
  wait(12s)
  is_first = in_gallery(first, ".story")[0].ends_with("supplies $50")
  price = if is_first { 37 } else { 27 }
  for tab in [first, second] {
    expect tab.texts(css("#outcome span"))[0]
      == if is_first { "Supplies $50" } else { "Supplies $5" }
    expect tab.texts(css("#paid")) == ["${price}"]
    expect money(tab)
      == ["${55 + price} earned", if is_first { "$42 to spend" } else { "$77 to spend" }]
  }
}

test "if two tabs that can't save sell panels bought with the same money, what's short is owed" {
  set_time_limit(120s)
  first = open_bench()
  second = open_tab("/")
  for tab in [first, second] { tab.set_storage_full(true) }
  earned = 55 + sell_mesa_at_a_loss(first) + sell_mesa_at_a_loss(second)
  for tab in [first, second] { tab.set_storage_full(false) }
  wait(12s)
  first.reload()
  expect money(first) == ["${earned} earned", "$0 to spend"]
    and in_gallery(first, ".story").size == 3
  expect first.texts(css("#shortage"))
    == ["You owe ${100 - earned} for supplies, out of your next sales."]

  lay(first, 0, 4)
  fire(first)
  expect first.texts(css("#offer")) == ["$19"]
  for target in ["Sell", "Next order"] { first.click(target) }
  expect first.has_text(css("#shortage"), "You owe ${81 - earned} ")
}

test "if starting over wasn't saved, the old panel comes back beside the new one's sale, paid once" {
  set_time_limit(120s)
  tab = open_bench(game: Game(:lake, 77))
  dealt = tab.texts(css(".scoop"))
  lay_fluxed(tab, 0, 2)
  tab.set_storage_full(true)
  start_over(tab)
  lay(tab, 0, 4)
  fire(tab)
  price = sell(tab)
  sums = ["${55 + price} earned", "${40 + price} to spend"]
  tab.set_storage_full(false)
  wait(6s)
  tab.reload()
  expect money(tab) == sums and tab.texts(css("#laid")) == ["2 of 24"]
  start_over(tab)
  expect money(tab) == sums and tab.texts(css(".scoop")) == dealt
}

// A supply is paid for once, whichever tabs spend the purse.
import test_tabs { css, open_tab, wait }
import ../../rules/samples { treated_game }
import ../helpers/readings { in_gallery, money }
import ../helpers/setups { open_bench }
import ../helpers/steps { choose_order, fire, lay, play_bench, scrap, sell_mesa_at_a_loss }

with test_tabs

test "scrapping a panel refunds nothing, and the question says how much will be lost" {
  set_time_limit(120s)
  tab = open_bench(game: treated_game())
  choose_order(tab)
  expect tab.has_text(css("dialog.confirm"), "The $50 that you spent on its supplies will be lost.")
  tab.click("Scrap it")
  expect money(tab) == ["$55 earned", "$5 to spend"]
  tab.reload()
  second = open_tab("/")
  for it in [tab, second] {
    expect money(it) + it.texts(css("#next-price"))
      == ["$55 earned", "$5 to spend", "Next supply: $5"]
  }

  second.click(css("#scoop-0-0"))
  second.press("x")
  second.click(css("#square-0"))
  for it in [tab, second] { expect money(it) == ["$55 earned", "$0 to spend"] }

  scrap(tab, title: "Poppy Field")
  for it in [tab, second] { expect money(it) == ["$55 earned", "$0 to spend"] }
}

test "a tab that couldn't save follows what another tab spends, and can't spend it again" {
  set_time_limit(120s)
  first = open_bench()
  second = open_tab("/")
  first.set_storage_full(true)
  play_bench(first, 0, 2)
  first.set_storage_full(false)
  play_bench(second, 0, 3)
  for tab in [first, second] {
    expect tab.texts(css("#purse, #laid")) == ["$40 to spend", "3 of 24"]
  }

  expect first.is_disabled("Undo") and second.is_enabled("Undo")

  scrap(second)
  lay(first, 0, 1)
  second.reload()
  for tab in [first, second] {
    expect tab.texts(css("#purse, #order h2, #laid")) == ["$40 to spend", "Red Mesa", "1 of 24"]
  }
}

test "a tab that couldn't save follows another even if they've spent the same" {
  set_time_limit(120s)
  first = open_bench()
  play_bench(first, 0, 2)
  second = open_tab("/")
  first.set_storage_full(true)
  lay(first, 2, 4)
  first.set_storage_full(false)
  lay(second, 9, 10)
  expect first.texts(css("#purse, #laid")) == ["$50 to spend", "3 of 24"]
  expect first.name_of(css("#square-9")) == "D2: rose 6" and first.is_disabled("Undo")
}

test "if an unsaved sale has spent the money for another tab's supplies, that panel gives way" {
  set_time_limit(120s)
  first = open_bench(earned: 50)
  second = open_tab("/")
  first.set_storage_full(true)
  price = sell_mesa_at_a_loss(first)
  first.set_storage_full(false)
  for target in [css("#scoop-0-3"), "Stain rose", "Flux 1", css("#square-0")] {
    second.click(target)
  }

  for tab in [first, second] {
    expect tab.texts(css("#purse, #order h2, #laid"))
      == ["${price} to spend", "Sunset Lake", "0 of 24"]
  }
}

test "a panel that one tab has sold and another has scrapped is paid for once" {
  set_time_limit(120s)
  first = open_bench()
  play_bench(first, 0, 4)
  fire(first)
  second = open_tab("/")
  first.set_storage_full(true)
  first.click("Sell")
  first.set_storage_full(false)
  scrap(second)
  for tab in [first, second, open_tab("/")] { expect money(tab) == ["$92 earned", "$42 to spend"] }
}

test "if two tabs sell one panel with different supplies, both show the one that's paid for" {
  set_time_limit(120s)
  first = open_bench()
  second = open_tab("/")
  for tab in [first, second] { tab.set_storage_full(true) }
  play_bench(first, 0, 4)
  play_bench(second, 0, 2)
  lay(second, 2, 4)
  for tab in [first, second] {
    fire(tab)
    tab.click("Sell")
  }

  for tab in [first, second] { tab.set_storage_full(false) }
  wait(12s)
  is_first = in_gallery(first, ".story")[0].ends_with("supplies $50")
  price = if is_first { 37 } else { 27 }
  for tab in [first, second] {
    expect tab.texts(css("#outcome span"))[0]
      == if is_first { "Supplies $50" } else { "Supplies $5" }
    expect tab.texts(css("#paid")) == ["${price}"]
    expect money(tab)
      == ["${55 + price} earned", if is_first { "$42 to spend" } else { "$77 to spend" }]
  }
}

test "if two tabs that can't save sell panels bought with the same money, what's short is owed" {
  set_time_limit(120s)
  first = open_bench()
  second = open_tab("/")
  for tab in [first, second] { tab.set_storage_full(true) }
  earned = 55 + sell_mesa_at_a_loss(first) + sell_mesa_at_a_loss(second)
  for tab in [first, second] { tab.set_storage_full(false) }
  wait(12s)
  first.reload()
  expect money(first) == ["${earned} earned", "$0 to spend"]
    and in_gallery(first, ".story").size == 3
  expect first.texts(css("#shortage"))
    == ["You owe ${100 - earned} for supplies, out of your next sales."]

  lay(first, 0, 4)
  fire(first)
  expect first.texts(css("#offer")) == ["$19"]
  for target in ["Sell", "Next order"] { first.click(target) }
  expect first.has_text(css("#shortage"), "You owe ${81 - earned} ")
}

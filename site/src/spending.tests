// The purse, and what it remembers.
import test_tabs { css, open_tab }
import ./page_helpers { fire, money, open_bench, open_game, rose_row }
import ./rules/samples { treated_game }

with test_tabs

test "a sale fills the purse, and the panel on the bench is charged to it" {
  tab = open_game(rose_row())
  expect money(tab) == ["$0 earned", "$0 to spend"]
  fire(tab)
  tab.click("Sell")
  expect money(tab) == ["$55 earned", "$55 to spend"]
  expect money(open_bench(game: treated_game())) == ["$55 earned", "$5 to spend"]
}

test "scrapping a panel refunds nothing, and the question says how much will be lost" {
  set_time_limit(120s)
  tab = open_bench(game: treated_game())
  for target in ["Orders", "Start Red Mesa"] { tab.click(target) }
  expect tab.has_text(css("dialog.confirm"), "The $50 that you spent on its supplies will be lost.")
  tab.click("Scrap it")
  expect money(tab) == ["$55 earned", "$5 to spend"]
  tab.reload()
  expect money(tab) == ["$55 earned", "$5 to spend"] and money(open_tab("/")) == money(tab)

  for target in [css("#scoop-0-0"), css("#square-0"), "Orders", "Start Poppy Field"] {
    tab.click(target)
  }

  expect not tab.has_text(css("dialog.confirm"), "supplies")
  tab.click("Scrap it")
  expect money(tab) == ["$55 earned", "$5 to spend"]
}

// The page saved these before it had supplies: a game, and then two sales.
const saves_before_supplies: Str = embed "saves_before_supplies.txt"

test "a game and a gallery from before there were supplies open as having used none" {
  [game, first_sale, second_sale] = saves_before_supplies.lines() else panic("there are three")
  tab = open_tab("/")
  tab.store(:unsent, "game", game, is_heard: false)
  tab.store_file("sales/0", first_sale.bytes)
  tab.store_file("sales/6", second_sale.bytes)
  tab.reload()
  expect money(tab) == ["$107 earned", "$107 to spend"]
  expect tab.texts(css("#order h2, #laid")) == ["Poppy Field", "1 of 24"]
  tab.click("Gallery")
  expect tab.texts(css(".story"))
    == ["2 firings, 1 crack, sold for $52", "1 firing, 0 cracks, sold for $55"]
}

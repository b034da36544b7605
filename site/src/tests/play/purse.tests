// What sales and supplies do to the purse.
import test_tabs { css }
import ../../rules/samples { rose_row, treated_game }
import ../helpers/readings { money }
import ../helpers/setups { open_bench, open_game }
import ../helpers/steps { fire, lay }

with test_tabs

test "a sale fills the purse, and the panel on the bench is charged to it" {
  tab = open_game(rose_row())
  expect money(tab) == ["$0 earned", "$0 to spend"]
  fire(tab)
  tab.click("Sell")
  expect money(tab) == ["$55 earned", "$55 to spend"] and tab.count(css("#outcome")) == 0
  expect money(open_bench(game: treated_game())) == ["$55 earned", "$5 to spend"]
}

test "a sale gives its supplies and its loss, and the next order starts again at $5" {
  set_time_limit(120s)
  tab = open_bench(game: treated_game())
  fire(tab)
  expect tab.is_visible("No seam needed a roll in the last firing.")
  expect tab.texts(css("#offer")) == ["$37"]
  tab.click("Sell")
  expect money(tab) == ["$92 earned", "$42 to spend"] and tab.count(css(".tray")) == 0
  expect tab.texts(css("#paid, #outcome span")) == ["$37", "Supplies $50", "Loss $13"]
  tab.click("Gallery")
  expect tab.texts(css(".story"))
    == ["1 firing, 0 cracks, sold for $37, supplies $50", "1 firing, 0 cracks, sold for $55"]
  for target in ["Close", "Next order"] { tab.click(target) }
  expect tab.texts(css("#purse, #next-price")) == ["$42 to spend", "Next supply: $5"]
}

test "a sale gives its profit, and the order's best goes by the price alone" {
  set_time_limit(120s)
  tab = open_bench(earned: 5)
  lay(tab, 0, 1)
  for target in ["Stain rose", css("#square-1"), css("#square-12"), css("#square-23")] {
    tab.click(target)
  }

  fire(tab)
  tab.click("Sell")
  expect tab.texts(css("#paid, #outcome span")) == ["$18", "Supplies $5", "Profit $13"]
  expect money(tab) == ["$23 earned", "$18 to spend"]
  tab.click("Orders")
  expect tab.texts(css(".best"))[0] == "Your best: $18"
}

test "a masterpiece can have both supplies on all 24 scoops and six touch-ups, for $9,150" {
  set_time_limit(120s)
  tab = open_bench(earned: 9150)
  for turn in 0..30 {
    if turn >= 24 { fire(tab) }
    for key in ["1", "s", "x"] { tab.press(key) }
    tab.click(css("#square-{turn % 24}"))
  }

  expect money(tab) == ["$9,150 earned", "$0 to spend"]
  fire(tab)
  tab.click("Sell")
  expect tab.texts(css("#outcome span"))[0] == "Supplies $9,150"
  expect money(tab)[1] == "{tab.texts(css("#paid"))[0]} to spend"
}

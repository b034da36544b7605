import ./samples { bench_game, treated_game }

test "a panel's supplies are charged once, on the bench, scrapped, sold, or scrapped and sold" {
  (game, next) = (treated_game(), Game(:mesa, 1))
  var profits = Profits()
  profits["6"] = 55
  expect balance(profits, PastPanels {}, bench_game()) == 55
    and balance(profits, PastPanels {}, game) == 5

  scrapped = after_leaving(PastPanels {}, game)
  expect balance(profits, scrapped, next) == 5 and after_leaving(scrapped, next) == scrapped

  profits[game.id()] = 37 - 50
  expect balance(profits, PastPanels {}, game) == 42 and balance(profits, scrapped, next) == 42
}

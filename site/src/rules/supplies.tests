import ./game { Game, Pick, Sale, with_left_tray }
import ./grid { square_count }
import ./orders { Order }
import ./panel { Expansion }
import ./samples { bench_game, scoop_of }

const first = Pick { tray: 0, position: 0 }

test "supplies cost $5, $10, $15 and $20, whichever kind each is, and a sale remembers them" {
  var game = bench_game()
  for square, bill_after in [0, 5, 15, 50] {
    expect game.lay(first, square, treated: scoop_of("rose1"), purse: 55 - game.supply_bill())
    expect game.supply_bill() == bill_after
  }

  expect game.fire() and game.last_trials.is_empty()
  sale = game.sell() else panic("it's been fired")
  expect (sale.dollars, sale.supply_bill(), sale.profit()) == (37, 50, -13)
  expect Game.from_sale(sale, game.seed)?.supplies_used == 4
}

test "a treatment that's a dollar too dear, or a color that the order lacks, changes nothing" {
  var game = bench_game()
  expect not game.lay(first, 0, treated: scoop_of("ink2"), purse: 14)
  expect not game.lay(first, 0, treated: scoop_of("fern1"), purse: 1000)
  expect game == bench_game()
  expect game.lay(first, 0, treated: scoop_of("ink2"), purse: 15)
}

// The same game, in which the first scoop on offer was dealt as this one.
fn dealt_as(game: Game, scoop: Scoop) -> Game { with_left_tray(game, [scoop] + game.trays[0][1..]) }

test "through a whole game, treated glass is like dealt glass, and changes no tray and no die" (
  order: Order,
  seed: Int,
  choices: [(u8, Expansion); 30],
) {
  stock = orders.stock(order)
  var treated = Game(order, seed), lucky = Game(order, seed), plain = Game(order, seed)
  var price = 5, paid = 0
  for turn, (color, expansion) in choices {
    (scoop, square) = (Scoop { pigment: stock[color % stock.size], expansion }, turn % square_count)
    dealt = plain.trays[0][0]
    for is_changed in [dealt.pigment != scoop.pigment, dealt.expansion != scoop.expansion] {
      if is_changed {
        paid += price
        price += 5
      }
    }

    lucky = dealt_as(lucky, scoop)
    expect treated.lay(first, square, treated: scoop, purse: 10_000)
    expect lucky.lay(first, square) and plain.lay(first, square)
    if turn >= square_count - 1 { expect treated.fire() and lucky.fire() and plain.fire() }

    expect (treated.panel, treated.offers, treated.last_trials)
      == (lucky.panel, lucky.offers, lucky.last_trials)
    expect treated.trays == plain.trays and treated.supply_bill() == paid
    for trial in treated.last_trials {
      expect plain.last_trials.all(other => other.seam != trial.seam or other.roll == trial.roll)
    }
  }

  expect treated.firings == 7 and lucky.supply_bill() == 0
}

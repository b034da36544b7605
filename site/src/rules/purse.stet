// What the player has to spend. It's never saved, but is worked out from the panels themselves, so
// no save can have a panel's supplies without their cost.
import json { Json }
import ./game { Game, Sale }

// What one panel's supplies cost. A panel is known by its game's seed.
pub data Bill is Json { seed: Int, dollars: Int }

// Each sale's price less its supplies, under its game's seed.
pub type Profits = Map<Text, Int>

fn bill_for(game: Game) -> Bill { Bill { seed: game.seed, dollars: game.supply_bill() } }

// A panel that's been sold has paid out of its profit, even if another tab has scrapped it.
fn charge(bill: Bill, profits: Profits) -> Int {
  if profits.has("{bill.seed}") { 0 } else { bill.dollars }
}

// The sales, less the supplies of every panel: sold, scrapped or on the bench.
pub fn balance(profits: Profits, scrapped: [Bill], game: Game) -> Int {
  profits.values().sum()
    - scrapped.sum(bill => charge(bill, profits))
    - charge(bill_for(game), profits)
}

// The bills of the scrapped panels, once this game has left the bench.
pub fn after_leaving(scrapped: [Bill], game: Game) -> List<Bill> {
  if game.is_sold or game.supplies_used == 0 { scrapped } else { scrapped + [bill_for(game)] }
}

// A save that has fallen behind can hold supplies that Undo has since refunded, and whose money has
// gone into a later panel. The player left this panel for that one, so it gives way to a bare one,
// which is the same in every tab.
pub fn affordable(profits: Profits, scrapped: [Bill], game: Game) -> Game {
  // No unsold panel has supplies that the purse can't pay for, and none that it can is given up.
  claim if not result.is_sold and result.supplies_used > 0 and not profits.has("{result.seed}") {
    balance(profits, scrapped, result) >= 0
  }

  claim if game.supplies_used == 0 or balance(profits, scrapped, game) >= 0 { result == game }
  claim if game.is_sold or profits.has("{game.seed}") { result == game }

  has_bill = not game.is_sold and charge(bill_for(game), profits) > 0
  if has_bill and balance(profits, scrapped, game) < 0 {
    Game(game.order, game.seed + 1)
  } else {
    game
  }
}

// As a scoop is laid or taken back, the balance moves by just the change in the panel's bill.
pub proof fn follows_the_bill(profits: Profits, scrapped: [Bill], before: Game, after: Game) {
  require after.seed == before.seed and not profits.has("{before.seed}")
  claim balance(profits, scrapped, after)
    == balance(profits, scrapped, before) - (after.supply_bill() - before.supply_bill())
}

// Starting another order neither refunds a panel's supplies nor charges for them again.
pub proof fn leaving_is_free(profits: Profits, scrapped: [Bill], game: Game, next: Game) {
  require next.supplies_used == 0 and (not game.is_sold or profits.has("{game.seed}"))
  claim balance(profits, after_leaving(scrapped, game), next) == balance(profits, scrapped, game)
}

// Filing a panel's sale adds just its price, since its supplies were paid for as they were laid.
pub proof fn a_sale_adds_its_price(
  before: Profits,
  after: Profits,
  scrapped: [Bill],
  game: Game,
  sale: Sale,
) {
  require sale.supplies_used == game.supplies_used
  require after.has("{game.seed}") and not before.has("{game.seed}")
  require after.values().sum() == before.values().sum() + sale.profit()
  require every bill in scrapped { after.has("{bill.seed}") == before.has("{bill.seed}") }
  claim balance(after, scrapped, game) == balance(before, scrapped, game) + sale.dollars
}

// What the player has to spend. It's never saved, but is worked out from the panels themselves, so
// no save can have a panel's supplies without their cost.
import json { Json }
import ./game { Game, Sale }

// What one panel's supplies cost. A panel is known by its game's seed.
pub data Bill is Json { seed: Int, dollars: Int }

// Each sale's price less its supplies, under its game's seed.
pub type Profits = Map<Text, Int>

// What each sale's supplies cost, under its game's seed.
pub type Costs = Map<Text, Int>

// What's saved with a game about the panels before it.
pub data PastPanels is Json {
  scrapped: List<Bill> = [],
  // The sales that the gallery should have. Earlier versions of the page kept no such list.
  sold: Costs? = none,
  // The sales that the gallery has lost, whose supplies stay paid for.
  lost: Costs = Map(),
  // What the purse would have been short without those sales. It isn't owed.
  forgiven: Int = 0,
}

fn bill_for(game: Game) -> Bill { Bill { seed: game.seed, dollars: game.supply_bill() } }

// A panel that's been sold has paid out of its profit, even if another tab has scrapped it.
fn charge(bill: Bill, profits: Profits) -> Int {
  if profits.has("{bill.seed}") { 0 } else { bill.dollars }
}

// The sales, less the supplies of every panel: sold, scrapped, lost or on the bench.
pub fn balance(profits: Profits, past: PastPanels, game: Game) -> Int {
  profits.values().sum()
    - past.scrapped.sum(bill => charge(bill, profits))
    - past.lost.values().sum()
    - charge(bill_for(game), profits)
    + past.forgiven
}

// The past panels, once this game has left the bench.
pub fn after_leaving(past: PastPanels, game: Game) -> PastPanels {
  if game.is_sold or game.supplies_used == 0 { return past }
  PastPanels { ..past, scrapped: past.scrapped + [bill_for(game)] }
}

// The past panels, with these sales added to their list. They have none until they've been audited.
pub fn after_selling(take past: PastPanels, sales: Costs) -> PastPanels {
  if edit past.sold is some(sold) {
    for key, cost in sales { sold[key] = cost }
  }

  past
}

// Checks the past panels that were saved with a game against the whole gallery, and writes off any
// sales that have gone. The answer is the same in every tab and after a reload, so it needn't be
// saved.
pub fn audited(profits: Profits, unreadable: [Text], past: PastPanels, game: Game) -> PastPanels {
  // Whichever of its sales have gone, that's noted, nothing is owed, and so the panel stays.
  claim if past.sold is some(listed) {
    every key, _ in listed {
      if not profits.has(key) { result.lost.has(key) and balance(profits, result, game) >= 0 }
    }
  }

  // Nothing is written off while the gallery has every sale, and no scrapped panel is refunded.
  claim if past.sold is some(listed)
      and (every key, _ in listed { profits.has(key) })
      and (every key, _ in past.lost { profits.has(key) }) {
    result.lost.is_empty() and result.forgiven == 0
  }

  claim result.scrapped == past.scrapped

  sold = past.sold else surely_sold(profits, unreadable, past, game)
  var next = PastPanels {
    ..past,
    sold: sold.filter((key, _) => profits.has(key)),
    lost: past.lost.filter((key, _) => not profits.has(key)),
  }

  // If the lost sales have all come back, they pay for their supplies again.
  if next.lost.is_empty() { next.forgiven = 0 }
  gone = sold.filter((key, _) => not profits.has(key))
  if gone.is_empty() { return next }

  // A panel that another tab has scrapped, or that's still on the bench, has its own bill.
  billed = Set.of((past.scrapped + [bill_for(game)]).map(bill => "{bill.seed}"))
  for key, cost in gone {
    invariant every other, _ in gone { _rest.has(other) or next.lost.has(other) }

    next.lost[key] = if billed.has(key) { 0 } else { cost }
  }

  // A sale that's later than this save adds its whole price, and makes up none of the loss.
  earlier = profits.filter((key, _) => sold.has(key))
  next.forgiven -= min(min(balance(earlier, next, game), balance(profits, next, game)), 0)
  next
}

// Stands in for the list of sales that an older save lacks.
fn surely_sold(profits: Profits, unreadable: [Text], past: PastPanels, game: Game) -> Costs {
  var sold = Costs(), gains = Profits()
  for key in unreadable { sold[key] = 0 }
  for key, profit in profits {
    if key == "{game.seed}" and not game.is_sold { continue }
    sold[key] = 0
    gains[key] = max(profit, 0)
  }

  // If these sales could never have paid for the save's supplies, there must have been another.
  if unreadable.is_empty() and balance(gains, past, game) < 0 { sold["unknown"] = 0 }
  sold
}

// A save that has fallen behind can hold supplies that Undo has since refunded, and whose money has
// gone into a later panel. The player left this panel for that one, so it gives way to a bare one,
// which is the same in every tab.
pub fn affordable(profits: Profits, past: PastPanels, game: Game) -> Game {
  // No unsold panel has supplies that the purse can't pay for, and none that it can is given up.
  claim if not result.is_sold and result.supplies_used > 0 and not profits.has("{result.seed}") {
    balance(profits, past, result) >= 0
  }

  claim if game.supplies_used == 0 or balance(profits, past, game) >= 0 { result == game }
  claim if game.is_sold or profits.has("{game.seed}") { result == game }

  has_bill = not game.is_sold and charge(bill_for(game), profits) > 0
  if has_bill and balance(profits, past, game) < 0 { Game(game.order, game.seed + 1) } else { game }
}

// As a scoop is laid or taken back, the balance moves by just the change in the panel's bill.
pub proof fn follows_the_bill(profits: Profits, past: PastPanels, before: Game, after: Game) {
  require after.seed == before.seed and not profits.has("{before.seed}")
  claim balance(profits, past, after)
    == balance(profits, past, before) - (after.supply_bill() - before.supply_bill())
}

// Starting another order neither refunds a panel's supplies nor charges for them again.
pub proof fn leaving_is_free(profits: Profits, past: PastPanels, game: Game, next: Game) {
  require next.supplies_used == 0 and (not game.is_sold or profits.has("{game.seed}"))
  claim balance(profits, after_leaving(past, game), next) == balance(profits, past, game)
}

// Filing a panel's sale adds just its price, since its supplies were paid for as they were laid.
pub proof fn a_sale_adds_its_price(
  before: Profits,
  after: Profits,
  past: PastPanels,
  game: Game,
  sale: Sale,
) {
  require sale.supplies_used == game.supplies_used
  require after.has("{game.seed}") and not before.has("{game.seed}")
  require after.values().sum() == before.values().sum() + sale.profit()
  require every bill in past.scrapped { after.has("{bill.seed}") == before.has("{bill.seed}") }
  claim balance(after, past, game) == balance(before, past, game) + sale.dollars
}

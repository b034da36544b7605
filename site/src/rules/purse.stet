// What the player has to spend. It's never saved, but is worked out from the panels themselves, so
// no save can have a panel's supplies without their cost.
import ./game { Game, PanelId, Sale }

// Each sale's price less its supplies.
pub type Profits = Map<PanelId, Int>

// What each panel's supplies cost.
pub type Costs = Map<PanelId, Int>

// What a save remembers of the panels that have left the bench. The sales themselves are in the
// gallery, which is saved apart from it.
pub data PastPanels {
  scrapped: Costs = Map(),
  // The sales that the gallery should have. Earlier versions of the page kept no such list.
  sold: Costs? = none,
  // The sales that the gallery has lost, whose supplies stay paid for.
  lost: Costs = Map(),
  // Whether a save with no list has shown that some sale was lost, though not which.
  has_unnamed_loss: Bool = false,
  // What the purse would have been short without the lost sales. It isn't owed.
  forgiven: Int = 0,
}

pub fn PastPanels.loss_count(self) -> Int {
  @lost.size + if @has_unnamed_loss { 1 } else { 0 }
}

// A panel that's been sold has paid out of its profit, even if another tab has scrapped it.
fn charge(id: PanelId, cost: Int, profits: Profits) -> Int {
  if profits.has(id) { 0 } else { cost }
}

// The sales, less the supplies of every panel: sold, scrapped, lost or on the bench.
pub fn balance(profits: Profits, past: PastPanels, game: Game) -> Int {
  profits.values().sum()
    - past.scrapped.map((id, cost) => charge(id, cost, profits)).sum()
    - past.lost.values().sum()
    - charge(game.id(), game.supply_bill(), profits)
    + past.forgiven
}

// The past panels, once this game has left the bench.
pub fn after_leaving(take past: PastPanels, game: Game) -> PastPanels {
  if not game.is_sold and game.supplies_used > 0 {
    past.scrapped.get_or_insert(game.id(), 0) += game.supply_bill()
  }

  past
}

// A save that has fallen behind can hold supplies that Undo has since refunded, and whose money has
// gone into a later panel. The player left this panel for that one, so it gives way to a bare one,
// which is the same in every tab.
pub fn affordable(profits: Profits, past: PastPanels, game: Game) -> Game {
  // No unsold panel has supplies that the purse can't pay for, and none that it can is given up.
  claim if not result.is_sold and result.supplies_used > 0 and not profits.has(result.id()) {
    balance(profits, past, result) >= 0
  }

  claim if game.supplies_used == 0 or balance(profits, past, game) >= 0 { result == game }
  claim if game.is_sold or profits.has(game.id()) { result == game }

  has_bill = not game.is_sold and charge(game.id(), game.supply_bill(), profits) > 0
  if has_bill and balance(profits, past, game) < 0 { Game(game.order, game.seed + 1) } else { game }
}

// As a scoop is laid or taken back, the balance moves by just the change in the panel's bill.
pub proof fn follows_the_bill(profits: Profits, past: PastPanels, before: Game, after: Game) {
  require after.seed == before.seed and not profits.has(before.id())
  claim balance(profits, past, after)
    == balance(profits, past, before) - (after.supply_bill() - before.supply_bill())
}

// Starting another order neither refunds a panel's supplies nor charges for them again.
pub proof fn leaving_is_free(profits: Profits, past: PastPanels, game: Game, next: Game) {
  require next.supplies_used == 0 and (not game.is_sold or profits.has(game.id()))
  claim balance(profits, after_leaving(past, game), next) == balance(profits, past, game)
}

// Filing a panel's sale adds just its price, since its supplies were paid for as they were laid.
pub proof fn a_sale_adds_its_price(
  before: Profits,
  after: Profits,
  past: PastPanels,
  game: Game,
  sale: Sale,
) {
  require sale.supplies_used == game.supplies_used
  require after.has(game.id()) and not before.has(game.id())
  require after.values().sum() == before.values().sum() + sale.profit()
  require every id, _ in past.scrapped { after.has(id) == before.has(id) }
  claim balance(after, past, game) == balance(before, past, game) + sale.dollars
}

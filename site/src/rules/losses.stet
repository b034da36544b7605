// Noticing the sales that the gallery has lost, and writing them off.
import ./game { Game, PanelId }
import ./purse { Costs, PastPanels, Profits, balance }

// Every save lists the gallery's sales, whichever tab made them, so that an audit can tell if one
// has gone. An older save gets no list until it's been audited.
pub fn with_sales_listed(take past: PastPanels, sales: Costs) -> PastPanels {
  if edit past.sold is some(listed) {
    for id, cost in sales { listed[id] = cost }
  }

  past
}

// Checks a save against the whole gallery, and writes off any sales that have gone. The answer is
// the same in every tab and after a reload, so it needn't be saved.
pub fn audited(
  profits: Profits,
  unreadable: [PanelId],
  past: PastPanels,
  game: Game,
) -> PastPanels {
  // Whichever of its sales have gone, that's noted, nothing is owed, and so the panel stays.
  claim if past.sold is some(listed) {
    every id, _ in listed {
      if not profits.has(id) { result.lost.has(id) and balance(profits, result, game) >= 0 }
    }
  }

  // Nothing is written off while the gallery has every sale, and no scrapped panel is refunded.
  claim if past.sold is some(listed)
      and (every id, _ in listed { profits.has(id) })
      and (every id, _ in past.lost { profits.has(id) })
      and not past.has_unnamed_loss {
    result.lost.is_empty() and not result.has_unnamed_loss and result.forgiven == 0
  }

  claim result.scrapped == past.scrapped

  // An older save's list begins here, and `with_sales_listed` fills it in.
  var next = PastPanels { ..past, sold: past.sold else Costs() }
  restore_returned_sales(edit next, profits)
  missing = if past.sold is some(listed) {
    loss_from_list(profits, listed)
  } else {
    loss_without_list(profits, unreadable, past, game)
  }

  if missing is some(loss) {
    note_loss(edit next, loss, game)
    forgive_shortfall(edit next, loss, profits, game)
  }

  next
}

// A lost sale that has come back pays for its own supplies again. Once they all have, the purse is
// exact.
fn restore_returned_sales(edit past: PastPanels, profits: Profits) {
  past.lost.retain((id, _) => not profits.has(id))
  if past.loss_count() == 0 { past.forgiven = 0 }
}

data Loss {
  // This is empty if there's no telling which sales have gone.
  gone: Costs,
  // The other sales that the save knew of.
  remaining: Profits,
}

fn loss_from_list(profits: Profits, listed: Costs) -> Loss? {
  gone = listed.filter((id, _) => not profits.has(id))
  if gone.is_empty() { return none }
  Loss { gone, remaining: profits.filter((id, _) => listed.has(id)) }
}

// An older save is taken to have known of every sale but that of its own unsold panel.
fn loss_without_list(
  profits: Profits,
  unreadable: [PanelId],
  past: PastPanels,
  game: Game,
) -> Loss? {
  own = game.id()
  remaining = profits.filter((id, _) => id != own or game.is_sold)

  // Only a damaged sale itself could have said what its supplies cost, so they aren't charged.
  if not unreadable.is_empty() {
    return Loss { gone: Map.of(unreadable, id => (id, 0)), remaining }
  }

  // If even the profitable sales couldn't have paid for the save's supplies, another sale is gone.
  gains = Map.of_pairs(remaining.map((id, profit) => (id, max(profit, 0))))
  if balance(gains, past, game) < 0 { Loss { gone: Costs(), remaining } } else { none }
}

fn note_loss(edit past: PastPanels, loss: Loss, game: Game) {
  if loss.gone.is_empty() { past.has_unnamed_loss = true }
  if edit past.sold is some(listed) { listed.retain((id, _) => not loss.gone.has(id)) }
  for id, cost in loss.gone {
    invariant every other, _ in loss.gone { _rest.has(other) or past.lost.has(other) }

    // A panel that another tab has scrapped, or that's still on the bench, is charged as that.
    past.lost[id] = if past.scrapped.has(id) or id == game.id() { 0 } else { cost }
  }
}

// A sale that's later than the save adds its whole price, and makes up none of the loss.
fn forgive_shortfall(edit past: PastPanels, loss: Loss, profits: Profits, game: Game) {
  past.forgiven -= min(min(balance(loss.remaining, past, game), balance(profits, past, game)), 0)
}

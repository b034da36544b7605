// Players that the tests can have play a game for them.
import ./game { Game, Pick }
import ./grid { Side, Square, square_count }
import ./price

// Lays the first scoop on offer on each bare square in turn.
pub fn fill_carelessly(edit game: Game) {
  for square in 0..square_count {
    if game.panel.squares[square] is none { expect game.lay(Pick { tray: 0, position: 0 }, square) }
  }
}

// Drafts whichever tray fits best, and lays each of its scoops where that fits best.
pub fn fill_carefully(edit game: Game) {
  while not game.panel.is_full() {
    outcomes = List.filled_by(game.trays.size, tray => lay_tray(game, tray))
    (_, best) = outcomes.max_by(outcome => outcome.0) else panic("there are no trays")
    game = best
  }
}

fn lay_tray(take game: Game, tray: Size) -> (Int, Game) {
  pick = Pick { tray, position: 0 }
  var total = 0
  for _ in 0..game.trays[tray].size {
    bare = List.filled_by(square_count, at => at).filter(at => game.can_lay(pick, at))
    square = bare.max_by(at => fit(copy game, pick, at)) else panic("the panel is full")
    total += fit(copy game, pick, square)
    expect game.lay(pick, square)
  }

  (total, game)
}

fn fit(take game: Game, pick: Pick, square: Square) -> Int {
  expect game.lay(pick, square)
  neighbors = Side.all.filter_map(side => game.panel.joined_neighbor(square, side))
  comfort = neighbors.sum(other => 15 - 10 * game.panel.strain(grid.seam_between(square, other)))
  price.likeness(game.panel, game.order.target(), square) + comfort
}

// Fires until the kiln runs out, and returns the offer after each firing.
pub fn offers_to_the_end(take game: Game) -> List<Int> {
  while game.can_fire() { expect game.fire() }
  game.offers
}

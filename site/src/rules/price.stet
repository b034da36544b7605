// What the buyer will pay for a panel.
import ./grid { Square, square_count }
import ./landscape { Target }
import ./panel { Firings, Panel }
import ./pieces { is_piece }

pub data Offer { piece: List<Square>, dollars: Int }

// What a square is worth, in dollars, if its colors are exactly right. Later firings add less than
// early ones, so there comes a time to stop.
pub table polish(firings: Firings) -> Size {
  0    => 0
  1    => 10
  2    => 14
  3    => 17
  4    => 20
  5    => 22
  6    => 24
  else => 25
}

// How much a square looks like its part of the landscape, in percent.
pub fn likeness(panel: Panel, target: Target, square: Square) -> Size {
  glass = panel.squares[square] else return 0
  target.likeness(square, glass.tints)
}

pub fn mean_likeness(panel: Panel, target: Target, piece: [Square]) -> Int {
  if piece.is_empty() { return 0 }
  piece.sum(square => Int(likeness(panel, target, square))) / piece.size
}

fn cents(panel: Panel, target: Target, square: Square) -> Int {
  glass = panel.squares[square] else return 0
  likeness(panel, target, square) * polish(glass.firings)
}

fn dollars_for(panel: Panel, target: Target, piece: [Square]) -> Int {
  piece.sum(square => cents(panel, target, square)) / 100
}

// What these squares are worth together, rounded down to a dollar. This is kept apart from
// `dollars_for`, so that a slip there can't change the claims too.
spec fn worth(panel: Panel, target: Target, squares: [Square]) -> Int {
  squares.sum(square => cents(panel, target, square)) / 100
}

// A fair offer is the worth of one unbroken piece, and of nothing else. No piece is larger than
// that one, and none of its size is dearer.
pub spec fn is_fair(offer: Offer, panel: Panel, target: Target) -> Bool {
  (is_piece(panel, offer.piece) or offer.piece.is_empty())
    and offer.dollars == worth(panel, target, offer.piece)
    and every piece in pieces.all_pieces(panel) {
      piece.size < offer.piece.size
        or (piece.size == offer.piece.size and worth(panel, target, piece) <= offer.dollars)
    }
}

// If several pieces tie for the largest, the buyer takes the one that's worth most.
pub fn appraise(panel: Panel, target: Target) -> Offer {
  claim is_fair(result, panel, target)

  // The player never pays the buyer.
  claim result.dollars >= 0

  var best = Offer { piece: [], dollars: 0 }
  for piece in pieces.all_pieces(panel) {
    dollars = dollars_for(panel, target, piece)
    if (piece.size, dollars) > (best.piece.size, best.dollars) { best = Offer { piece, dollars } }
  }

  best
}

// The prices that earn a first, a second and a third star.
pub const star_prices = [200, 320, 440]

pub fn stars(dollars: Int) -> Size { star_prices.count(least => dollars >= least) }

// A square's worth depends on its own glass alone, so nothing outside a piece adds to its price.
pub proof fn worth_is_local(a: Panel, b: Panel, target: Target, square: Square) {
  require a.squares[square] == b.squares[square]
  claim cents(a, target, square) == cents(b, target, square)
}

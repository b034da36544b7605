// Smooths the squares' colors into one another for the picture, except where there's a crack.
import ../rules/color { Color }
import ../rules/grid { Square, square_count }
import ../rules/panel { Panel, layer_count }
import ./edges { are_fused }

// Picks a square's near edge, its middle or its far edge.
type Offset = Int where -1 <= it <= 1

// One layer's color at a square's corners, edges and middle, as three rows of three.
pub fn colors(panel: Panel, square: Square, layer: Size) -> List<Color> {
  require panel.squares[square] is not none and layer < layer_count

  List.filled_by(9, at => mean_color(panel, sources(panel, square, at % 3 - 1, at / 3 - 1), layer))
}

// Whether two squares share a seam that hasn't cracked.
spec fn is_open_between(panel: Panel, a: Square, b: Square) -> Bool {
  grid.are_adjacent(a, b) and not panel.cracks[grid.seam_between(a, b)]
}

// A square may be shaded by itself, by a neighbor that no crack parts it from, and by a diagonal
// square if no crack reaches the corner that they share.
spec fn may_shade(panel: Panel, square: Square, other: Square) -> Bool {
  beside: Square = grid.row(square) * grid.columns + grid.column(other)
  stacked: Square = grid.row(other) * grid.columns + grid.column(square)
  other == square
    or is_open_between(panel, square, other)
    or (is_open_between(panel, square, beside)
      and is_open_between(panel, beside, other)
      and is_open_between(panel, square, stacked)
      and is_open_between(panel, stacked, other))
}

// The squares whose colors meet at one of those nine points.
fn sources(panel: Panel, square: Square, across: Offset, down: Offset) -> List<Square> {
  // No color comes from the other side of a crack, past one by way of a corner, or from further
  // off.
  claim every other in result { may_shade(panel, square, other) }

  beside = fused_at(panel, square, across)
  stacked = fused_at(panel, square, down * grid.columns)
  var found: List<Square> = [square]
  if beside is some(other) { found.push(other) }
  if stacked is some(other) { found.push(other) }
  if beside is some(a)
      and stacked is some(b)
      and fused_at(panel, b, across) is some(corner)
      and are_fused(panel, a, corner) {
    found.push(corner)
  }

  found
}

fn fused_at(panel: Panel, square: Square, step: Int) -> Square? {
  other = try Square.of(square + step)
  if are_fused(panel, square, other) { other } else { none }
}

fn mean_color(panel: Panel, squares: [Square], layer: Size) -> Color {
  proved require layer < layer_count and 1 <= squares.size <= 4
  proved require every square in squares { panel.squares[square] is not none }
  claim never panics

  tints = squares.map(square => tint_of(panel, square, layer))
  Color(
    tints.sum(tint => Int(tint.red)) / tints.size,
    tints.sum(tint => Int(tint.green)) / tints.size,
    tints.sum(tint => Int(tint.blue)) / tints.size,
  )
}

fn tint_of(panel: Panel, square: Square, layer: Size) -> Color {
  glass = panel.squares[square] else panic("a bare square has no color")
  glass.tints[layer]
}

// Whether two panels have the same cracks, and the same glass wherever it may shade this square's.
spec fn agree_around(a: Panel, b: Panel, square: Square) -> Bool {
  a.cracks == b.cracks and a.squares[square] is not none and every other in 0..square_count {
    if may_shade(a, square, other) { a.squares[other] == b.squares[other] }
  }
}

// Whatever lies on the squares that may not shade a square, it's painted in the same colors.
pub proof fn cracks_stop_shading(a: Panel, b: Panel, square: Square, layer: Size) {
  require agree_around(a, b, square) and layer < layer_count
  claim if colors(a, square, layer) returns first and colors(b, square, layer) returns second {
    first == second
  }

  prove every at in 0..9 {
    mean_color(a, sources(a, square, at % 3 - 1, at / 3 - 1), layer)
      == mean_color(b, sources(b, square, at % 3 - 1, at / 3 - 1), layer)
  } by {
    point_is_local(a, b, square, layer, at % 3 - 1, at / 3 - 1)
  }
}

proof fn point_is_local(
  a: Panel,
  b: Panel,
  square: Square,
  layer: Size,
  across: Offset,
  down: Offset,
) {
  require agree_around(a, b, square) and layer < layer_count
  claim mean_color(a, sources(a, square, across, down), layer)
    == mean_color(b, sources(b, square, across, down), layer)

  prove sources(a, square, across, down) == sources(b, square, across, down)

  mean_is_local(a, b, sources(a, square, across, down), layer)
}

proof fn mean_is_local(a: Panel, b: Panel, squares: [Square], layer: Size) {
  require layer < layer_count and 1 <= squares.size <= 4
  require every square in squares {
    a.squares[square] is not none and a.squares[square] == b.squares[square]
  }

  claim mean_color(a, squares, layer) == mean_color(b, squares, layer)
}

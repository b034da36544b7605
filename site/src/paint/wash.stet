// Smooths the squares' colors into one another for the picture, except where there's a crack.
import ../rules/color { Color }
import ../rules/grid { Square }
import ../rules/panel { Panel }
import ./edges { are_fused }

// Picks a square's near edge, its middle or its far edge.
type Offset = Int where -1 <= it <= 1

// One layer's color at a square's corners, edges and middle, as three rows of three.
pub fn colors(panel: Panel, square: Square, layer: Size) -> List<Color> {
  List.filled_by(9, at => mean_color(panel, sources(panel, square, at % 3 - 1, at / 3 - 1), layer))
}

// The squares whose colors meet at one of those nine points.
fn sources(panel: Panel, square: Square, across: Offset, down: Offset) -> List<Square> {
  // A square is never painted with color from the other side of one of its cracks.
  claim every other in result {
    if grid.are_adjacent(square, other) { not panel.cracks[grid.seam_between(square, other)] }
  }

  beside = fused_at(panel, square, across)
  stacked = fused_at(panel, square, down * grid.columns)
  var found: List<Square> = [square]
  if beside is some(other) { found.push(other) }
  if stacked is some(other) { found.push(other) }
  if beside is some(a)
      and stacked is some(b)
      and fused_at(panel, b, across) is some(corner)
      and are_fused(panel, a, corner) {
    found.push(corner)
  }

  found
}

fn fused_at(panel: Panel, square: Square, step: Int) -> Square? {
  other = try Square.of(square + step)
  if are_fused(panel, square, other) { other } else { none }
}

fn mean_color(panel: Panel, squares: [Square], layer: Size) -> Color {
  tints = squares.filter_map(square => panel.squares[square].map(glass => glass.tints[layer]))
  Color(
    tints.sum(tint => Int(tint.red)) / tints.size,
    tints.sum(tint => Int(tint.green)) / tints.size,
    tints.sum(tint => Int(tint.blue)) / tints.size,
  )
}

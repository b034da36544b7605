// The jagged lines that cracks follow, and the outline that they give each square.
import random
import ../rules/grid { Seam, Side, Square }
import ../rules/panel { Panel }
import ../rules/shapes { Outline, Point, square_size }

const crack_steps = 7
const crack_wander = 7.0

// Joined squares overlap by this much, or a hairline would show between them.
const overlap = 1.5

// A seam always cracks along the same line, which runs down or to the right.
pub fn crack_line(seam: Seam) -> List<Point> {
  (first, second) = grid.ends(seam)
  (x, y) = shapes.top_left(second)
  var rng = random.new(seam)
  List.filled_by(crack_steps + 1, step => {
    looseness = if 0 < step < crack_steps { 1.0 } else { 0.0 }
    along = (F64(step) + looseness * (rng.float() - 0.5) * 0.8) * square_size / F64(crack_steps)
    aside = looseness * (rng.float() - rng.float()) * crack_wander
    if grid.row(first) == grid.row(second) {
      (x + aside, y + along)
    } else {
      (x + along, y + aside)
    }
  })
}

pub fn outline(panel: Panel, square: Square) -> Outline {
  Side.all.flat_map(side => edge(panel, square, side))
}

// One side of a square, going clockwise.
pub fn edge(panel: Panel, square: Square, side: Side) -> List<Point> {
  other = grid.neighbor(square, side) else return straight_edge(square, side, 0.0)
  if are_fused(panel, square, other) { return straight_edge(square, side, overlap) }
  line = crack_line(grid.seam_between(square, other))
  if side is :top | :right { line } else { line.reversed() }
}

pub fn is_fired(panel: Panel, square: Square) -> Bool {
  (panel.squares[square]?.firings else 0) > 0
}

// Loose grains aren't fused to anything yet.
pub fn are_fused(panel: Panel, a: Square, b: Square) -> Bool {
  panel.joins(a, b) and is_fired(panel, a) and is_fired(panel, b)
}

table corners(side: Side) -> [Point; 2] {
  :top    => [(0, 0), (1, 0)]
  :right  => [(1, 0), (1, 1)]
  :bottom => [(1, 1), (0, 1)]
  :left   => [(0, 1), (0, 0)]
}

fn straight_edge(square: Square, side: Side, outset: F64) -> List<Point> {
  (left, top) = shapes.top_left(square)
  corners(side).map(
    ((x, y)) => (
      left + x * square_size + F64(side.across) * outset,
      top + y * square_size + F64(side.down) * outset,
    )
  )
}

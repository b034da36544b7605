// Shows which piece of a panel the buyer is pricing.
import browser
import ../rules/grid { Side, Square, square_count }
import ../rules/panel { Panel }
import ../rules/shapes { Outline, Point }
import ./edges
import ./pen { Pen, closed_path, line_path, stroke }

// Dims the rest of the glass, and draws a gold line round the piece.
pub fn piece(pen: Pen, panel: Panel, squares: [Square]) {
  var shards = List<Outline>()
  for square in 0..square_count {
    if panel.squares[square] is not none and not squares.has(square) {
      shards.push(edges.outline(panel, square))
    }
  }

  shade(pen, closed_path(shards))
  path = line_path(border(panel, squares))
  stroke(pen, path, "rgb(20 10 16)", 4.5)
  stroke(pen, path, "rgb(255 217 138)", 2.0)
}

// The hatching shows on dark glass, where dimming alone wouldn't.
fn shade(pen: Pen, area: Path2D) {
  hatching: List<List<Point>> =
    List.filled_by(100, at => [(10.0 * F64(at), 0), (0, 10.0 * F64(at))])
  pen.save()
  pen.fill_style = "rgb(20 12 14 / 0.42)"
  pen.fill(area)
  pen.clip(area)
  stroke(pen, line_path(hatching), "rgb(255 255 255 / 0.2)", 0.7)
  pen.restore()
}

fn border(panel: Panel, squares: [Square]) -> List<List<Point>> {
  var lines = List<List<Point>>()
  for square in squares {
    for side in Side.all {
      is_inner = grid.neighbor(square, side) is some(other) and squares.has(other)
      if not is_inner { lines.push(edges.edge(panel, square, side)) }
    }
  }

  lines
}

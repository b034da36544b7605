// Paints a panel: its glass, melted or loose, and its cracks.
import browser
import ../rules/grid { Seam, seam_count, square_count }
import ../rules/orders { Order }
import ../rules/panel { Glass, Panel, Scoop, max_firings }
import ./edges
import ./grains
import ./melted { Easel }
import ./pen { Pen, closed_path, css, lighter, line_path, stroke }

pub fn paint(pen: Pen, panel: Panel, order: Order) {
  // Every crack is painted, and no whole seam is.
  claim every seam in 0..seam_count {
    if panel.cracks[seam] { paint_crack(_, seam) called }
  }

  claim before paint_crack(_, seam) { panel.cracks[seam] }

  layers = order.landscape().map(layer => closed_path(layer.outlines))
  paint_sketch(pen, layers, order)

  easel = Easel.of(pen, layers) else panic("the browser has no canvas to spare")
  for square in 0..square_count {
    if edges.is_fired(panel, square) { easel.paint(panel, square) }
  }

  for square in 0..square_count {
    glass = panel.squares[square] else continue
    if glass.firings == 0 { grains.spread(pen, square, glass.scoop.pigment.color) }
  }

  for seam in 0..seam_count {
    if panel.cracks[seam] { paint_crack(pen, seam) }
  }
}

// Brings a picture of `before` up to date if the only change is loose glass on bare squares, which
// is far quicker than painting it again. Returns false for any other change.
pub fn add_loose_glass(pen: Pen, before: Panel, after: Panel) -> Bool {
  if before.cracks != after.cracks { return false }
  for square in 0..square_count {
    if before.squares[square] == after.squares[square] { continue }
    glass = after.squares[square] else return false
    if before.squares[square] is not none or glass.firings > 0 { return false }
    grains.spread(pen, square, glass.scoop.pigment.color)
  }

  true
}

// The panel that the buyer dreams of.
pub fn ideal_panel(order: Order) -> Panel {
  scoop = Scoop { pigment: :snow, expansion: 1 }
  Panel {
    squares: [Glass { scoop, tints: order.target().wanted, firings: max_firings }; square_count],
  }
}

// A pale drawing lies under the glass, to show which color goes where.
fn paint_sketch(pen: Pen, layers: [Path2D], order: Order) {
  for layer, path in layers {
    stroke(pen, path, "rgb(70 55 50 / 0.4)", 1.4)
    pen.fill_style = css(lighter(order.target().wanted[layer], 45))
    pen.fill(path)
  }
}

pub fn paint_crack(pen: Pen, seam: Seam) {
  path = line_path([edges.crack_line(seam)])
  stroke(pen, path, "rgb(255 255 255 / 0.14)", 6.0)
  stroke(pen, path, "rgb(255 255 255 / 0.85)", 1.2, shift: 1.0)
  stroke(pen, path, "rgb(20 10 16)", 1.5)
}

// Paints one square of glass that has been through the kiln.
import browser
import ../rules/color { Color }
import ../rules/grid { Square }
import ../rules/panel { Panel, max_firings }
import ../rules/shapes { height, square_size, width }
import ./edges
import ./grains
import ./pen { Pen, closed_path, spare_canvas }
import ./wash

// A crack can wander this far outside its square.
const margin = 10.0

// A square is painted whole on `tile`, and only then cut to its outline. Cutting each layer as it's
// painted would let the lower ones show along the cut. `swatch` has three pixels each way.
pub type Easel { pen: Pen, tile: Pen, swatch: Pen, layers: List<Path2D>, scale: F64 }

pub fn Easel.of(pen: Pen, take layers: List<Path2D>) -> Easel? {
  scale = F64(pen.canvas.width) / width
  pixels = ((square_size + 2.0 * margin) * scale).to_int_clamped(1, 4096)
  tile = try spare_canvas(pixels, pixels).get_context("2d")
  swatch = try spare_canvas(3, 3).get_context("2d", will_read_frequently: true)
  Easel { pen, tile, swatch, layers, scale }
}

pub fn Easel.paint(self, panel: Panel, square: Square) {
  glass = panel.squares[square] else return
  gloss = (F64(glass.firings) / F64(max_firings)).sqrt()

  // The tile starts on a whole pixel, so that copying it doesn't blur it.
  (left, top) = shapes.top_left(square)
  (x, y) = (((left - margin) * @scale).round(), ((top - margin) * @scale).round())
  @tile.set_transform(@scale, 0, 0, @scale, -x, -y)
  for layer, path in @layers {
    paint_relief(@tile, path, gloss)
    @paint_wash(square, path, wash.colors(panel, square, layer))
  }

  grains.fleck(@tile, square, glass)
  paint_sheen(@tile, gloss)

  @pen.save()
  @pen.clip(closed_path([edges.outline(panel, square)]))
  @pen.reset_transform()
  @pen.draw_image(@tile.canvas, x, y)
  @pen.restore()
}

// Stretches nine pixels over a square, so that the canvas shades smoothly between them. The outer
// pixels' centers land on the square's edges.
fn Easel.paint_wash(self, square: Square, layer: Path2D, colors: [Color]) {
  bytes = colors.flat_map(color => [u8(color.red), u8(color.green), u8(color.blue), 255])
  @swatch.put_image_data(ImageData(Uint8ClampedArray(bytes), 3), 0, 0)
  (left, top) = shapes.top_left(square)
  pixel = square_size / 2.0
  @tile.save()
  @tile.clip(layer)
  @tile.draw_image(@swatch.canvas, left - pixel / 2.0, top - pixel / 2.0, 3.0 * pixel, 3.0 * pixel)
  @tile.restore()
}

// Each shape stands a little proud of the glass behind it, with a lit edge and a shaded one.
fn paint_relief(pen: Pen, layer: Path2D, gloss: F64) {
  for (shift, style) in [
    (1.1, "rgb(30 0 40 / {0.24 * gloss})"),
    (-0.9, "rgb(255 255 255 / {0.36 * gloss})"),
  ] {
    pen.save()
    pen.translate(shift, shift)
    pen.fill_style = style
    pen.fill(layer)
    pen.restore()
  }
}

// A window's reflection lies across the panel.
fn paint_sheen(pen: Pen, gloss: F64) {
  sheen = pen.create_linear_gradient(0, 0, width * 0.8, height * 0.9)
  for (at, opacity) in [(0.0, 0.0), (0.24, 0.17), (0.26, 0.02), (0.3, 0.1), (0.34, 0.0)] {
    sheen.add_color_stop(at, "rgb(255 255 255 / {opacity * gloss})")
  }

  pen.fill_style = sheen
  pen.fill_rect(0, 0, width, height)
}

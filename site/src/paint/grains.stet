// Paints crushed glass, and the flecks that it leaves as it melts.
import browser
import math { tau }
import random { Rng }
import ../rules/color { Color }
import ../rules/grid { Square }
import ../rules/panel { Glass }
import ../rules/shapes { Outline, Point, square_size }
import ./pen { Pen, css, darker, lighter, line_path }

// Covers a square with loose grains.
pub fn spread(pen: Pen, square: Square, color: Color) {
  (left, top) = shapes.top_left(square)
  pen.fill_style = css(darker(color, 16))
  pen.fill_rect(left + 4.0, top + 4.0, square_size - 8.0, square_size - 8.0)
  var rng = random.new(square)
  places = scatter(edit rng, square, 600, margin: 3.0)
  pile(pen, places.map(place => grain(edit rng, place, 3.8)), color)
}

// The grains on top catch more light than the ones beneath.
fn pile(pen: Pen, grains: [Outline], color: Color) {
  shades = [
    (darker(color, 24), 20),
    (darker(color, 8), 25),
    (color, 35),
    (lighter(color, 18), 17),
    (lighter(color, 55), 3),
  ]
  var from = 0
  for (shade, percent) in shades {
    to = from + grains.size * percent / 100
    pen.fill_style = css(shade)
    pen.fill(line_path(grains[from..to]))
    from = to
  }
}

fn grain(edit rng: Rng, middle: Point, size: F64) -> Outline {
  turn = rng.float()
  List.filled_by(4, corner => {
    angle = tau * (turn + (F64(corner) + rng.float() * 0.6) / 4.0)
    reach = size * (0.55 + rng.float() * 0.7)
    (middle.0 + reach * angle.cos(), middle.1 + reach * angle.sin())
  })
}

fn scatter(edit rng: Rng, square: Square, count: Size, margin: F64 = 0.0) -> List<Point> {
  (left, top) = shapes.top_left(square)
  span = square_size - 2.0 * margin
  List.filled_by(
    count,
    _ => (left + margin + rng.float() * span, top + margin + rng.float() * span),
  )
}

// With each firing the grains slump wider and fade, until only a mottle and a few bubbles are left.
pub fn fleck(pen: Pen, square: Square, glass: Glass) {
  color = glass.scoop.pigment.color
  grit = (0.55).powi(glass.firings - 1)
  size = 2.6 + 0.3 * F64(glass.firings)
  var rng = random.new(square)
  pen.save()
  dots(pen, edit rng, square, 110, size, css(color, 0.75 * grit))
  pen.global_composite_operation = :soft_light
  dots(pen, edit rng, square, 110, size, "rgb(0 0 0 / {0.1 + 0.2 * grit})")
  dots(pen, edit rng, square, 110, size, "rgb(255 255 255 / {0.13 + 0.3 * grit})")
  pen.restore()
  dots(pen, edit rng, square, 9, 0.7, "rgb(255 255 255 / 0.5)")
}

fn dots(pen: Pen, edit rng: Rng, square: Square, count: Size, size: F64, style: Str) {
  pen.begin_path()
  for (x, y) in scatter(edit rng, square, count) {
    pen.move_to(x, y)
    pen.ellipse(
      x,
      y,
      size * (0.5 + rng.float()),
      size * (0.5 + 0.5 * rng.float()),
      tau * rng.float(),
      0,
      tau,
    )
  }

  pen.fill_style = style
  pen.fill()
}

// Paints a scoop's round heap, on a canvas that's one square wide.
pub fn heap(pen: Pen, color: Color) {
  middle = square_size / 2.0
  var rng = random.new(color.red)
  grains = List.filled_by(520, _ => {
    (angle, reach) = (tau * rng.float(), 40.0 * rng.float().sqrt() + 5.0 * rng.float().powi(6))
    grain(edit rng, (middle + reach * angle.cos(), middle + reach * angle.sin()), 4.2)
  })

  pen.begin_path()
  pen.arc(middle, middle, 38, 0, tau)
  pen.fill_style = css(darker(color, 16))
  pen.fill()
  pile(pen, grains, color)

  light = pen.create_radial_gradient(38, 34, 4, middle, middle, 48)
  light.add_color_stop(0, "rgb(255 255 255 / 0.22)")
  light.add_color_stop(0.55, "rgb(128 128 128 / 0)")
  light.add_color_stop(1, "rgb(0 0 0 / 0.3)")
  pen.save()
  pen.global_composite_operation = :source_atop
  pen.fill_style = light
  pen.fill_rect(0, 0, square_size, square_size)
  pen.restore()
}

// Paints the kiln's glow over the panel.
import browser
import math { tau }
import random
import ../rules/grid { Seam }
import ../rules/shapes { height, width }
import ./edges
import ./pen { Pen, line_path, stroke }

pub fn paint(pen: Pen, seconds: F64, new_cracks: [Seam]) {
  paint_glow(pen, seconds)
  paint_sparks(pen, seconds)
  path = line_path(new_cracks.map(seam => edges.crack_line(seam)))
  stroke(pen, path, "rgb(255 245 200 / 0.35)", 12.0)
  stroke(pen, path, "rgb(255 255 240)", 5.0)
  stroke(pen, path, "rgb(40 6 0)", 2.2)
}

fn paint_glow(pen: Pen, seconds: F64) {
  reach = width * (0.66 + 0.03 * (seconds * 4.0).sin() + 0.012 * (seconds * 9.0).sin())
  (x, y) = (width / 2.0, height * 0.6)
  glow = pen.create_radial_gradient(x, y, 0, x, y, reach)
  glow.add_color_stop(0, "rgb(255 206 84 / 0.8)")
  glow.add_color_stop(0.55, "rgb(250 104 18 / 0.78)")
  glow.add_color_stop(1, "rgb(120 14 4 / 0.88)")
  pen.fill_style = glow
  pen.fill_rect(0, 0, width, height)
}

fn paint_sparks(pen: Pen, seconds: F64) {
  var rng = random.new(1)
  for _ in 0..50 {
    age = (rng.float() + seconds * (0.2 + 0.4 * rng.float())).floor_mod(1.0)
    x = rng.float() * width + 12.0 * (tau * (age + rng.float())).sin()
    pen.fill_style = "rgb(255 244 190 / {1.0 - age})"
    pen.begin_path()
    pen.arc(x, height * (1.0 - age), 0.7 + 1.3 * rng.float(), 0, tau)
    pen.fill()
  }
}

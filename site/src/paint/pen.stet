// Small helpers for the canvas.
import browser
import ../rules/color { Color, Percent }
import ../rules/shapes { Outline, Point }

pub type Pen = CanvasRenderingContext2D

pub fn css(color: Color, opacity: F64 = 1.0) -> Text {
  "rgb({color.red} {color.green} {color.blue} / {opacity})"
}

pub fn lighter(color: Color, share: Percent) -> Color { color.mix(Color(255, 255, 255), share) }

pub fn darker(color: Color, share: Percent) -> Color { color.mix(Color(16, 4, 24), share) }

// Wipes a canvas, and returns a pen for which it's `width` units wide.
pub fn fresh_pen(canvas: HTMLCanvasElement, width: F64) -> Pen? {
  pen = try canvas.get_context("2d")
  scale = F64(canvas.width) / width
  pen.reset_transform()
  pen.clear_rect(0, 0, canvas.width, canvas.height)
  pen.scale(scale, scale)
  pen.line_cap = :round
  pen.line_join = :round
  pen
}

// Paints a canvas now, and again whenever the browser has wiped it, as a graphics reset does.
pub fn keep_painted(canvas: HTMLCanvasElement, paint: later nonblocking fn()) {
  paint()
  canvas.on_contextrestored(_ => paint())
}

// Makes a canvas that isn't on the page.
pub fn spare_canvas(width: Int, height: Int) -> HTMLCanvasElement {
  canvas = document.create_element("canvas")
  canvas.width = width
  canvas.height = height
  canvas
}

pub fn line_path(lines: [List<Point>]) -> Path2D {
  path = Path2D()
  for line in lines {
    for at, (x, y) in line {
      if at == 0 { path.move_to(x, y) } else { path.line_to(x, y) }
    }
  }

  path
}

pub fn closed_path(outlines: [Outline]) -> Path2D {
  line_path(outlines.map(outline => outline + outline[..1]))
}

// `shift` moves the stroke down and to the right, away from the light.
pub fn stroke(pen: Pen, path: Path2D, style: Str, width: F64, shift: F64 = 0.0) {
  pen.save()
  pen.translate(shift, shift)
  pen.stroke_style = style
  pen.line_width = width
  pen.stroke(path)
  pen.restore()
}

// A sold panel's picture, mounted and captioned, as a file to keep.
import browser
import ../rules/game { Sale }
import ../rules/shapes
import ./pen { fresh_pen, spare_canvas }
import ./picture

const picture_width = 1500
const picture_height = 1000
const border = 70
const caption_height = 80

// The caption's two ends are narrowed to these widths if need be, so they can't meet in any font.
const title_width = 480
const story_width = picture_width - title_width - 50

pub fn story(sale: Sale) -> Text {
  firings = sale.firings.with_noun("firing", "firings")
  cracks = sale.panel.crack_count().with_noun("crack", "cracks")
  supplies = if sale.supplies_used > 0 {
    ", supplies ${sale.supply_bill().with_commas()}"
  } else {
    ""
  }

  "{firings}, {cracks}, sold for ${sale.dollars}{supplies}"
}

pub fn download(sale: Sale) {
  claim before mounted(shown) { shown == sale }

  canvas = mounted(sale) else panic("the browser has no canvas to spare")
  png = await canvas.convert_to_blob(type: "image/png")
  name = sale.order.title.lower_ascii().replace(" ", "-")
  Files.download(File([png], "{name}.png", type: "image/png"))
}

fn mounted(sale: Sale) -> OffscreenCanvas? {
  // The picture that's kept is of the panel that was sold, cracks included.
  claim before picture.paint(_, panel, order) { panel == sale.panel and order == sale.order }
  claim if result is not none { picture.paint called }

  // Its caption is that sale's own title on the left, and its own story on the right.
  claim before write(_, text, side) {
    text == if side == :left { sale.order.title } else { "{story(sale)} · One More Firing" }
  }

  claim if result is not none { write(_, _, :left) called and write(_, _, :right) called }

  glass = spare_canvas(picture_width, picture_height)
  picture.paint(try fresh_pen(glass, shapes.width), sale.panel, sale.order)

  card = OffscreenCanvas(picture_width + 2 * border, picture_height + 2 * border + caption_height)
  pen = try card.get_context("2d")
  pen.fill_style = "#1c1513"
  pen.fill_rect(0, 0, card.width, card.height)
  pen.draw_image(glass, border, border)

  pen.fill_style = "#ffd98a"
  pen.font = "52px Georgia, serif"
  write(pen, sale.order.title, :left)
  pen.fill_style = "#c8b6a6"
  pen.font = "italic 32px Georgia, serif"
  write(pen, "{story(sale)} · One More Firing", :right)
  card
}

type Side = left | right

// Writes at one end of the strip under the picture.
fn write(pen: OffscreenCanvasRenderingContext2D, text: Str, side: Side) {
  baseline = border + picture_height + caption_height + 8
  pen.text_align = if side == :left { :left } else { :right }
  (x, width) = if side == :left {
    (border, title_width)
  } else {
    (border + picture_width, story_width)
  }

  pen.fill_text(text, x, baseline, max_width: width)
}

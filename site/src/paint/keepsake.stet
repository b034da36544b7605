// A sold panel's picture, mounted and captioned, as a file to keep.
import browser
import ../rules/game { Sale }
import ../rules/shapes
import ./pen { fresh_pen, spare_canvas }
import ./picture

const picture_width = 1500
const picture_height = 1000
const border = 70
const caption_height = 80

pub fn story(sale: Sale) -> Text {
  firings = sale.firings.with_noun("firing", "firings")
  cracks = sale.panel.crack_count().with_noun("crack", "cracks")
  "{firings}, {cracks}, sold for ${sale.dollars}"
}

pub fn download(sale: Sale) {
  canvas = mounted(sale) else panic("the browser has no canvas to spare")
  png = await canvas.convert_to_blob(type: "image/png")
  name = sale.order.title.lower_ascii().replace(" ", "-")
  Files.download(File([png], "{name}.png", type: "image/png"))
}

fn mounted(sale: Sale) -> OffscreenCanvas? {
  // The picture that's kept is of the panel that was sold, cracks included.
  claim before picture.paint(_, panel, order) { panel == sale.panel and order == sale.order }
  claim if result is not none { picture.paint called }

  glass = spare_canvas(picture_width, picture_height)
  picture.paint(try fresh_pen(glass, shapes.width), sale.panel, sale.order)

  card = OffscreenCanvas(picture_width + 2 * border, picture_height + 2 * border + caption_height)
  pen = try card.get_context("2d")
  pen.fill_style = "#1c1513"
  pen.fill_rect(0, 0, card.width, card.height)
  pen.draw_image(glass, border, border)

  baseline = border + picture_height + caption_height + 8
  pen.fill_style = "#ffd98a"
  pen.font = "52px Georgia, serif"
  pen.fill_text(sale.order.title, border, baseline)
  pen.fill_style = "#c8b6a6"
  pen.font = "italic 32px Georgia, serif"
  pen.text_align = :right
  pen.fill_text("{story(sale)} · One More Firing", border + picture_width, baseline)
  card
}

// Reads back the pictures of a panel, wherever they're shown.
import test_tabs { BrowserTab, css, open_tab, wait }
import ../../paint/edges
import ../../paint/picture { ideal_panel }
import ../../rules/color { Color, Pigment }
import ../../rules/game { Game, Sale, game_with }
import ../../rules/grid { seam_count }
import ../../rules/landscape
import ../../rules/orders { Order }
import ../../rules/panel { Glass, Panel }
import ../../rules/samples { cracked, full_game, panel_of, rose_row, scoop_of }
import ../../rules/shapes { Point }
import ../helpers/png_reader { Bitmap }
import ../helpers/readings { color_on }
import ../helpers/setups { hang, open_game, plant }
import ../helpers/steps { download, fire }

with test_tabs

const all_seams: List<Int> = List.filled_by(seam_count, seam => seam)

// Between them, these have each seam cracked once and whole once.
const even_seams = all_seams.filter(seam => seam % 2 == 0)
const odd_seams = all_seams.filter(seam => seam % 2 == 1)

// Nothing on this panel is dark but its cracks, and a firing adds none, since its glass all
// matches.
fn snow_game(cracks: [Int]) -> Game {
  var panel = panel_of(["snow1 snow1 snow1 snow1 snow1 snow1"; 4])
  for seam in cracks { panel.cracks[seam] = true }
  game_with(panel)
}

// A crack has less red than this. The ink shore's sketch, which shows between loose squares,
// has 126.
const crack_red = 110

fn cracks_on(tab: BrowserTab, canvas: Str) -> List<Int> {
  all_seams.filter(seam => {
    (x, y) = edges.crack_line(seam)[3]
    color_on(tab, canvas, x, y).r < crack_red
  })
}

test "every crack is drawn, and no others: on loose glass, in the kiln, once fired and in the gallery" {
  set_time_limit(120s)
  cracks = each(even_seams, odd_seams)
  tab = open_game(snow_game(cracks))

  // On a phone the gallery has one column, so a crack there covers whole pixels.
  tab.resize(500, 900, pixel_ratio: 3.0)
  expect cracks_on(tab, "#board > .painting") == cracks
  tab.click("Fire the kiln")
  expect cracks_on(tab, ".result canvas") == cracks
  tab.click("Skip")
  expect cracks_on(tab, "#board > .painting") == cracks
  tab.click("Sell")
  tab.click("Gallery")
  expect cracks_on(tab, ".wall canvas") == cracks
}

// Fires a panel once, sells it, and opens the file that the page saves.
fn saved_picture(take game: Game) -> Bitmap {
  expect game.fire()
  tab = open_game(game)
  tab.click("Sell")
  picture_from(tab)
}

fn picture_from(tab: BrowserTab, button: Str = "Save picture") -> Bitmap {
  png_reader.decode(download(tab, button: button))
}

// In the file, the panel is 1,500 pixels wide, inside a border of 70.
fn color_in(picture: Bitmap, point: Point) -> Color {
  picture.color_at(
    (70.0 + 2.5 * point.0).to_int_clamped(0, picture.width - 1),
    (70.0 + 2.5 * point.1).to_int_clamped(0, picture.height - 1),
  )
}

test "the saved picture has every crack from end to end, and no others" {
  set_time_limit(120s)
  cracks = each(even_seams, odd_seams)
  picture = saved_picture(snow_game(cracks))

  // A line's first and last points are corners, which other cracks touch.
  for bend in 1..=6 {
    dark = all_seams.filter(seam => color_in(picture, edges.crack_line(seam)[bend]).red < crack_red)
    expect dark == cracks
  }
}

test "the gallery saves the picture of the panel that's asked for, with its cracks" {
  set_time_limit(120s)
  tab = open_tab("/")
  for seam in [3, 30] {
    var game = game_with(snow_game([seam]).panel, seed: seam)
    expect game.fire()
    plant(tab, game)
    tab.click("Sell")
    wait(1s)
  }

  tab.click("Gallery")
  older = picture_from(tab, button: css(".wall li:last-child button"))
  expect all_seams.filter(seam => color_in(older, edges.crack_line(seam)[3]).red < crack_red) == [3]
}

// Samples the strip under the panel, between two of the file's columns.
fn caption_in(picture: Bitmap, from: Int, to: Int) -> List<Color> {
  List.filled_by(to - from, across => picture.color_at(from + across, 1148))
}

test "the caption has the order's title on its left, and the sale's story on its right" {
  set_time_limit(120s)
  lake_for_9 = saved_picture(game_with(panel_of(["rose1"]), seed: 1))
  lake_for_18 = saved_picture(game_with(panel_of(["rose1 rose1"]), seed: 2))
  mesa_for_9 = saved_picture(game_with(panel_of(["teal1"]), seed: 3, order: :mesa))
  (title, story) = (caption_in(lake_for_9, 0, 600), caption_in(lake_for_9, 600, 1640))
  expect caption_in(lake_for_18, 0, 600) == title and caption_in(lake_for_18, 600, 1640) != story
  expect caption_in(mesa_for_9, 0, 600) != title and caption_in(mesa_for_9, 600, 1640) == story
}

// Hangs a sale first in the gallery, and saves its picture from there.
fn picture_in_gallery(tab: BrowserTab, sale: Sale) -> Bitmap {
  hang(tab, "1", sale, is_newest: true)
  picture_from(tab, button: css(".wall li:first-child button"))
}

// No test can read the words in a picture. So this one compares the caption with that of another
// sale, which the gallery tells in the right words, and then changes one fact of that at a time.
test "the rose row's caption is Sunset Lake, with 2 firings, 1 crack and $52" {
  set_time_limit(120s)
  tab = open_game(rose_row())
  for _ in 0..2 { fire(tab) }
  tab.click("Sell")
  picture = picture_from(tab)
  (title, story) = (caption_in(picture, 0, 600), caption_in(picture, 600, 1640))

  tab.click("Gallery")
  panel = cracked(panel_of(["ink1 ink6 ink1"]), [(0, 1)])
  alike = Sale { order: :lake, panel, firings: 2, dollars: 52 }
  expect caption_in(picture_in_gallery(tab, alike), 0, 1640) == title + story
  expect tab.texts(css(".wall h3"))[0].starts_with("Sunset Lake ")
  expect tab.texts(css(".story")) == ["2 firings, 1 crack, sold for $52"; 2]

  for sale in [
    Sale { ..alike, order: :mesa },
    Sale { ..alike, firings: 1 },
    Sale { ..alike, panel: cracked(panel, [(1, 2)]) },
    Sale { ..alike, dollars: 55 },
    Sale { ..alike, supplies_used: 4 },
  ] {
    other = picture_in_gallery(tab, sale)
    expect (caption_in(other, 0, 600) == title) == (sale.order == :lake)
    expect (caption_in(other, 600, 1640) == story) == (sale.order != :lake)
  }
}

test "the longest caption stays clear of every title" {
  set_time_limit(120s)
  order = each(Order.all)
  tab = open_game(rose_row())
  fire(tab)
  for target in ["Sell", "Gallery"] { tab.click(target) }
  panel = Panel { cracks: [true; seam_count] }
  picture =
    picture_in_gallery(tab, Sale { order, panel, firings: 7, dollars: 600, supplies_used: 60 })
  is_inked = List.filled_by(picture.width, x => {
    List.filled_by(100, down => picture.color_at(x, 1100 + down)).any(color => color.red > 60)
  })

  expect is_inked[70..555].has(true) and is_inked[595..1570].has(true)
  expect not is_inked[555..595].has(true)
}

// C2 is rose and has cracked all round, and the rest is of another pigment.
fn island_in(pigment: Str, seed: Int) -> Bitmap {
  var panel = panel_of(List.filled(4, List.filled(6, "{pigment}1").join(" ")))
  panel.squares[8] = Glass(scoop_of("rose1"))
  saved_picture(game_with(cracked(panel, [(8, 2), (8, 9), (8, 14), (8, 7)]), seed: seed))
}

test "glass that has cracked all round is painted the same right up to its cracks, whatever is outside" {
  set_time_limit(120s)
  (in_ink, in_snow) = (island_in("ink", 1), island_in("snow", 2))
  [top, right, bottom, left] = [2, 9, 14, 7].map(
    other => edges.crack_line(grid.seam_between(8, other))
  ) else panic("a square has four sides")
  shore = top + right + bottom.reversed() + left.reversed()

  // This leaves out only the pixels that are on a crack, or within its width of one.
  steps: [Point] = [(-1.5, 0), (1.5, 0), (0, -1.5), (0, 1.5)]
  var compared = 0
  for across in 190..310 {
    for down in 90..210 {
      (x, y) = (F64(across), F64(down))
      if steps.all(step => shapes.contains(shore, (x + step.0, y + step.1))) {
        expect color_in(in_ink, (x, y)) == color_in(in_snow, (x, y))
        compared += 1
      }
    }
  }

  expect compared > 9000
  expect color_in(in_ink, (150, 150)).red < 80 and color_in(in_snow, (150, 150)).red > 200

  // The buyer didn't pay for the island, but it's still in the picture.
  expect color_in(in_ink, (250, 150)).gap(Pigment.rose.color) < 30 * 30
}

test "every picture of a panel has its own order's shapes" {
  set_time_limit(120s)
  tab = open_game(game_with(ideal_panel(:mesa), order: :mesa))
  mesa = Order.mesa.landscape()
  points: [Point] = [(150, 150), (250, 250), (450, 250), (350, 350)]
  wanted = points.map(point => mesa[landscape.layer_at(mesa, point)].color)

  tab.click("Fire the kiln")
  expect are_alike(colors_on(tab, ".result canvas", points), wanted)
  tab.click("Skip")
  expect are_alike(colors_on(tab, "#board > .painting", points), wanted)
  tab.click("Sell")
  file = picture_from(tab)
  expect are_alike(points.map(point => color_in(file, point)), wanted)
  tab.click("Gallery")
  expect are_alike(colors_on(tab, ".wall canvas", points), wanted)
}

fn colors_on(tab: BrowserTab, canvas: Str, points: [Point]) -> List<Color> {
  points.map(((x, y)) => color_on(tab, canvas, x, y)).map(color => Color(color.r, color.g, color.b))
}

// This allows for the glass's mottle and sheen.
fn are_alike(seen: [Color], wanted: [Color]) -> Bool {
  List.filled_by(wanted.size, at => seen[at].gap(wanted[at])).all(gap => gap < 40 * 40)
}

test "a sold panel can be saved as a picture" {
  set_time_limit(120s)
  tab = open_game(full_game(firings: 1))
  tab.click("Sell")
  _ = download(tab)
  [file] = tab.downloads() else panic("there should be one download")
  expect file.name == "sunset-lake.png" and file.body[1..4] == "PNG".bytes
  expect file.body.be32(16) == 1640 and file.body.size > 100_000
}

fn picture_of(row: Str, seed: Int) -> List<u8> {
  var game = game_with(panel_of([row]), seed: seed)
  expect game.fire() and game.offer().dollars == 9
  tab = open_game(game)
  tab.click("Sell")
  download(tab)
}

test "the saved picture follows the glass, even when the caption is the same" {
  set_time_limit(120s)
  picture = picture_of("rose1", 1)
  expect picture == picture_of("rose1", 2) and picture != picture_of(". rose1", 3)
}

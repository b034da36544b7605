// Reads back the pictures of a panel, wherever they're shown.
import test_tabs { BrowserTab, css }
import ./page_helpers { color_on, game_with, open_game }
import ./paint/edges
import ./rules/game { Game }
import ./rules/grid { seam_count }
import ./rules/samples { panel_of }

with test_tabs

const all_seams: List<Int> = List.filled_by(seam_count, seam => seam)

// Between them, these have each seam cracked once and whole once.
const even_seams = all_seams.filter(seam => seam % 2 == 0)
const odd_seams = all_seams.filter(seam => seam % 2 == 1)

// Nothing on this panel is dark but its cracks, and a firing adds none, since its glass all
// matches.
fn snow_game(cracks: [Int]) -> Game {
  var panel = panel_of(["snow1 snow1 snow1 snow1 snow1 snow1"; 4])
  for seam in cracks { panel.cracks[seam] = true }
  game_with(panel)
}

// A crack has less red than this. The ink shore's sketch, which shows between loose squares,
// has 126.
const crack_red = 110

fn cracks_on(tab: BrowserTab, canvas: Str) -> List<Int> {
  all_seams.filter(seam => {
    (x, y) = edges.crack_line(seam)[3]
    color_on(tab, canvas, x, y).r < crack_red
  })
}

test "every crack is drawn, and no others: on loose glass, in the kiln, once fired and in the gallery" {
  set_time_limit(120s)
  cracks = each(even_seams, odd_seams)
  tab = open_game(snow_game(cracks))

  // On a phone the gallery has one column, so a crack there covers whole pixels.
  tab.resize(500, 900, pixel_ratio: 3.0)
  expect cracks_on(tab, "#board > .painting") == cracks
  tab.click("Fire the kiln")
  expect cracks_on(tab, ".result canvas") == cracks
  tab.click("Skip")
  expect cracks_on(tab, "#board > .painting") == cracks
  tab.click("Sell")
  tab.click("Gallery")
  expect cracks_on(tab, ".wall canvas") == cracks
}

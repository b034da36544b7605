import ./color { Color, Pigment }
import ./samples { all_amber, panel_of, tints_at }

test "a square takes in a neighbor's color where that's wanted, and keeps its own elsewhere" {
  var wanted = all_amber
  wanted[1] = Pigment.ink.color
  blended = blend(panel_of(["ink1 amber1"]), wanted)

  // Ink is (22, 26, 62) and amber is (250, 158, 44), so 22% of the way is (50, 29, -3).
  expect tints_at(blended, 0)[..2] == [Color(72, 55, 59), Pigment.ink.color]
  expect tints_at(blended, 1)[..2] == [Pigment.amber.color, Color(200, 129, 47)]
}

test "color travels one square in each firing" {
  once = blend(panel_of(["amber1 ink1 ink1"]), all_amber)
  expect tints_at(once, 2)[0] == Pigment.ink.color
  expect tints_at(blend(once, all_amber), 2)[0] == Color(33, 32, 62)
}

test "color crosses neither a bare square nor a corner" {
  panel = panel_of(["amber1 . ink1", ". ink1"])
  twice = blend(blend(panel, all_amber), all_amber)
  expect tints_at(twice, each(2, 7))[0] == Pigment.ink.color
}

test "two wrong colors can mix toward the right one" {
  amber = Pigment.amber.color
  blended = blend(panel_of(["poppy1 lemon1"]), all_amber)
  expect tints_at(blended, 0)[0].gap(amber) < Pigment.poppy.color.gap(amber)
  expect tints_at(blended, 1)[0].gap(amber) < Pigment.lemon.color.gap(amber)
}

test "color flows in from all four sides" {
  blended = blend(panel_of([". ink1", "ink1 amber1 ink1", ". ink1"]), all_amber)
  expect tints_at(blended, each(1, 6, 8, 13)) == [Color(72, 55, 59); layer_count]
}

import ../rules/color { Pigment }
import ../rules/samples { cracked, panel_of }

// Marks all the glass as fired, without blending it.
fn fused(take panel: Panel) -> Panel {
  for edit square in panel.squares {
    if edit square is some(glass) { glass.firings = 1 }
  }

  panel
}

test "two fused squares meet in the color that's halfway between them" {
  panel = fused(panel_of(["ink1 amber1"]))
  expect colors(panel, 0, 0)[3..6] == [Pigment.ink.color, Pigment.ink.color, Color(136, 92, 53)]
  expect colors(panel, 1, 0)[3] == Color(136, 92, 53)
}

test "a square shows nothing of what's across a crack, even near the crack's tip" {
  panel = fused(cracked(panel_of(["ink1 amber2", "ink1 ink1"]), [(0, 1)]))
  expect colors(panel, 0, 0).all(color => color == Pigment.ink.color)
}

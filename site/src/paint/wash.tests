import ../rules/color { Pigment }
import ../rules/panel { Glass }
import ../rules/samples { cracked, panel_of, scoop_of }

// Marks all the glass as fired, without blending it.
fn fused(take panel: Panel) -> Panel {
  for edit square in panel.squares {
    if edit square is some(glass) { glass.firings = 1 }
  }

  panel
}

test "two fused squares meet in the color that's halfway between them" {
  panel = fused(panel_of(["ink1 amber1"]))
  expect colors(panel, 0, 0)[3..6] == [Pigment.ink.color, Pigment.ink.color, Color(136, 92, 53)]
  expect colors(panel, 1, 0)[3] == Color(136, 92, 53)
}

test "a square shows nothing of what's across a crack, even near the crack's tip" {
  panel = fused(cracked(panel_of(["ink1 amber2", "ink1 ink1"]), [(0, 1)]))
  expect colors(panel, 0, 0).all(color => color == Pigment.ink.color)
}

test "a diagonal square shades a corner only if no crack reaches that corner" {
  // The amber square is diagonal to B2, and the other two lie between them.
  (amber, beside, stacked, corner) =
    each((0, 6, 1, 0), (2, 8, 1, 2), (12, 6, 13, 6), (14, 8, 13, 8))
  var whole = panel_of(["ink1 ink1 ink1", "ink1 ink1 ink1", "ink1 ink1 ink1"])
  whole.squares[amber] = Glass(scoop_of("amber1"))
  whole = fused(whole)

  // Three parts of (22, 26, 62) and one of (250, 158, 44).
  expect colors(whole, 7, 0)[corner] == Color(79, 59, 57)

  seams: [(Square, Square)] = [(7, beside), (7, stacked), (beside, amber), (stacked, amber)]
  panel = cracked(whole, [each(seams), each(seams)])
  expect colors(panel, 7, 0).all(color => color == Pigment.ink.color)
}

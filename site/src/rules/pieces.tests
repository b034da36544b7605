import ./samples { cracked, panel_of }

fn sorted_pieces(panel: Panel) -> List<List<Square>> {
  all_pieces(panel).map(piece => piece.sorted())
}

expect all_pieces(Panel {}).is_empty()

test "a crack breaks nothing off until it runs all the way through" {
  block = panel_of(["ink1 ink2", "ink3 ink4"])
  expect sorted_pieces(cracked(block, [(0, 1)])) == [[0, 1, 6, 7]]
  expect sorted_pieces(cracked(block, [(0, 1), (6, 7)])) == [[0, 6], [1, 7]]
}

test "glass isn't joined at a corner, or round the end of a row" {
  panel = panel_of([". ink1 . . . ink1", "ink1"])
  expect sorted_pieces(panel) == [[1], [5], [6]]
}

test "every square of glass is in just one piece" (panel: Panel) {
  with_glass = List.filled_by(square_count, at => at).filter(at => panel.squares[at] is not none)
  expect all_pieces(panel).flat_map(piece => piece.map(at => Int(at))).sorted() == with_glass
}

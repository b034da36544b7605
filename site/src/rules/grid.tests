expect name(0) == "A1" and name(8) == "C2" and name(23) == "F4"
expect seam_count == 38

test "a row doesn't wrap round to the next one" {
  expect neighbor(5, :right) is none and neighbor(6, :left) is none
  expect not are_adjacent(5, 6)
}

test "a square in the middle has four neighbors" {
  expect Side.all.filter_map(side => neighbor(8, side)) == [2, 9, 14, 7]
}

test "each seam has its own pair of squares" {
  seam = each(0..seam_count)
  (a, b) = ends(seam)
  expect seam_between(a, b) == seam and seam_between(b, a) == seam
}

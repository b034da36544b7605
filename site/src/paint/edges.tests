// The page's tests look for a crack on this line, so this holds the line to the grid.
test "a crack runs the whole length of its seam, and stays close to it" {
  seam = each(0..grid.seam_count)
  (first, second) = grid.ends(seam)
  (x, y) = (100.0 * F64(second % 6), 100.0 * F64(second / 6))
  is_upright = second == first + 1
  line = crack_line(seam)
  expect line.first() == (x, y)
  expect line.last() == if is_upright { (x, y + 100.0) } else { (x + 100.0, y) }
  expect line.all(point => (if is_upright { point.0 - x } else { point.1 - y }).abs() <= 7.0)
}

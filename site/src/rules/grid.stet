// The panel's squares and the seams between them, without any glass.

pub const columns = 6
pub const rows = 4
pub const square_count = columns * rows

const upright_seam_count = (columns - 1) * rows
pub const seam_count = upright_seam_count + columns * (rows - 1)

// Squares are numbered in reading order.
pub type Square = Int where 0 <= it < square_count

// The upright seams come first and the level ones after them, each in reading order.
pub type Seam = Int where 0 <= it < seam_count

pub table Side | across: Int | down: Int {
  top          | 0           | -1
  right        | 1           | 0
  bottom       | 0           | 1
  left         | -1          | 0
}

pub fn column(square: Square) -> Int { square % columns }

pub fn row(square: Square) -> Int { square / columns }

// Returns a name such as "C2", for the third square of the second row.
pub fn name(square: Square) -> Text {
  letter = Char("ABCDEF"[column(square)])
  "{letter}{row(square) + 1}"
}

pub fn are_adjacent(a: Square, b: Square) -> Bool {
  // The claims about cracks rest on this function, so this states it again by the squares' numbers.
  claim result
    == (max(a, b) - min(a, b) == columns
      or (max(a, b) - min(a, b) == 1 and max(a, b) % columns != 0))

  (column(a) - column(b)).abs() + (row(a) - row(b)).abs() == 1
}

// Returns none at the panel's rim.
pub fn neighbor(square: Square, side: Side) -> Square? {
  claim if result is some(other) { are_adjacent(square, other) }

  match side {
    :top if row(square) > 0 => square - columns
    :right if column(square) < columns - 1 => square + 1
    :bottom if row(square) < rows - 1 => square + columns
    :left if column(square) > 0 => square - 1
    else => none
  }
}

// Returns the squares on either side of a seam, in reading order.
pub fn ends(seam: Seam) -> (Square, Square) {
  claim result.0 < result.1 and are_adjacent(result.0, result.1)

  if seam < upright_seam_count {
    left = seam + seam / (columns - 1)
    return (left, left + 1)
  }

  upper = seam - upright_seam_count
  (upper, upper + columns)
}

pub fn seam_between(a: Square, b: Square) -> Seam {
  require are_adjacent(a, b)
  claim ends(result) == (a, b) or ends(result) == (b, a)

  first = min(a, b)
  if row(a) == row(b) { first - row(a) } else { upright_seam_count + first }
}

pub fn seam_name(seam: Seam) -> Text {
  (a, b) = ends(seam)
  "{name(a)}–{name(b)}"
}

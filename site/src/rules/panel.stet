// The glass that lies on a panel, and the cracks in it.
import ./color { Pigment }
import ./grid { Seam, Square, seam_count, square_count }

pub const max_expansion = 6

// How much a glass swells when it's heated.
pub type Expansion = Int where 1 <= it <= max_expansion

pub data Scoop { pigment: Pigment, expansion: Expansion }

// A scoop that has been laid on a square.
pub data Glass { scoop: Scoop }

pub fn Glass.new(scoop: Scoop) -> Glass { Glass { scoop } }

pub data Panel {
  squares: [Glass?; square_count] = [none; square_count],
  cracks: [Bool; seam_count] = [false; seam_count],
}

// The difference between the expansion numbers that meet at a seam. It's 0 if there's nothing there
// to break, because one side is bare or the seam has cracked already.
pub fn Panel.strain(self, seam: Seam) -> Int {
  (a, b) = grid.ends(seam)
  first = @squares[a] else return 0
  second = @squares[b] else return 0
  if @cracks[seam] { 0 } else { (first.scoop.expansion - second.scoop.expansion).abs() }
}

// The glass that lies on a panel, and the cracks in it.
import json { Json }
import ./color { Color, Pigment }
import ./grid { Seam, Side, Square, seam_count, square_count }

pub const max_expansion = 6

// How much a glass swells when it's heated.
pub type Expansion = Int where 1 <= it <= max_expansion

pub data Scoop is Json { pigment: Pigment, expansion: Expansion }

pub fn Scoop.name(self) -> Text { "{@pigment.name} {@expansion}" }

// Glass is as smooth as it will ever be after this many firings.
pub const max_firings = 7

pub type Firings = Int where 0 <= it <= max_firings

// Every landscape is made of this many layers, such as a sky, a sun and a lake.
pub const layer_count = 8

// A color for each layer.
pub type Tints = [Color; layer_count]

// A scoop that has been laid on a square. It starts as one color all over. Its tints then drift
// apart as it melts, which is how the landscape's shapes come to show inside a square.
pub data Glass is Json { scoop: Scoop, tints: Tints, firings: Firings = 0 }

pub fn Glass.new(scoop: Scoop) -> Glass {
  Glass { scoop, tints: [scoop.pigment.color; layer_count] }
}

pub data Panel is Json {
  squares: [Glass?; square_count] = [none; square_count],
  cracks: [Bool; seam_count] = [false; seam_count],
}

// The difference between the expansion numbers that meet at a seam. It's 0 if there's nothing there
// to break, because one side is bare or the seam has cracked already.
pub fn Panel.strain(self, seam: Seam) -> Int {
  (a, b) = grid.ends(seam)
  first = @squares[a] else return 0
  second = @squares[b] else return 0
  if @cracks[seam] { 0 } else { (first.scoop.expansion - second.scoop.expansion).abs() }
}

// Whether two squares both have glass, and share a seam that hasn't cracked.
pub fn Panel.joins(self, a: Square, b: Square) -> Bool {
  // The claims about pieces rest on this function, so this states it again from the seams' side.
  claim if result { grid.are_adjacent(a, b) }
  claim every seam in 0..seam_count {
    if grid.ends(seam) == (a, b) or grid.ends(seam) == (b, a) {
      result == not (@cracks[seam] or @squares[a] is none or @squares[b] is none)
    }
  }

  grid.are_adjacent(a, b)
    and @squares[a] is not none
    and @squares[b] is not none
    and not @cracks[grid.seam_between(a, b)]
}

pub fn Panel.joined_neighbor(self, square: Square, side: Side) -> Square? {
  other = try grid.neighbor(square, side)
  if @joins(square, other) { other } else { none }
}

pub fn Panel.bare_count(self) -> Size { @squares.count(glass => glass is none) }

pub fn Panel.is_full(self) -> Bool { @squares.all(glass => glass is not none) }

pub fn Panel.has_unfired_glass(self) -> Bool { @squares.any(glass => glass?.firings == 0) }

pub fn Panel.crack_count(self) -> Size { @cracks.count(is_cracked => is_cracked) }

// The picture that a buyer asks for.
import ./color { Color, Percent, Pigment }
import ./grid { Square, square_count }
import ./panel { Tints, layer_count }
import ./shapes { Outline, Point }

pub data Layer { color: Color, outlines: List<Outline> }

// The layers go from back to front, and the first covers the whole panel.
pub type Landscape = [Layer; layer_count]

// How much of one square each layer shows on.
pub type Shares = [Percent; layer_count]

// What the rules need to know about a landscape.
pub data Target { wanted: Tints, shares: [Shares; square_count] }

pub fn target_of(landscape: Landscape) -> Target {
  var wanted = [Pigment.snow.color; layer_count]
  for at, layer in landscape { wanted[at] = layer.color }

  var shares: [Shares; square_count] = [[0; layer_count]; square_count]
  for square in 0..square_count { shares[square] = shares_of(landscape, square) }
  Target { wanted, shares }
}

// The shares are measured at 100 evenly spread points. Fewer would miss a thin shape, such as a
// ripple.
fn shares_of(landscape: Landscape, square: Square) -> Shares {
  (left, top) = shapes.top_left(square)
  offsets = List.filled_by(10, step => (F64(step) + 0.5) * shapes.square_size / 10.0)
  var shares: Shares = [0; layer_count]
  for down in offsets {
    for across in offsets {
      shares[layer_at(landscape, (left + across, top + down))] += 1
    }
  }

  shares
}

pub fn layer_at(landscape: Landscape, point: Point) -> Size {
  for layer in reverse 1..layer_count {
    if landscape[layer].outlines.any(outline => shapes.contains(outline, point)) { return layer }
  }

  0
}

// Colors that are this far apart, such as amber and teal, are nothing alike.
const unlike_gap = 130 * 130

fn closeness(color: Color, wanted: Color) -> Percent {
  100 - min(color.gap(wanted), unlike_gap) * 100 / unlike_gap
}

// How much these tints look like a square's part of the landscape, in percent.
pub fn Target.likeness(self, square: Square, tints: Tints) -> Size {
  var total = 0
  for layer in 0..layer_count {
    total += @shares[square][layer] * closeness(tints[layer], @wanted[layer])
  }

  total / 100
}

// Returns whichever of these pigments looks most like a square.
pub fn Target.best_pigment(self, square: Square, stock: [Pigment]) -> Pigment {
  best = stock.max_by(pigment => @likeness(square, [pigment.color; layer_count]))
  best else panic("the stock is empty")
}

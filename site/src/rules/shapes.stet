// Outlines to build landscapes from, in units of which a square is 100 wide.
import math { pi, tau }
import ./grid

pub const square_size = 100.0
pub const width = square_size * F64(grid.columns)
pub const height = square_size * F64(grid.rows)

pub type Point = (F64, F64)

// A polygon's corners, in clockwise order. A canvas would leave a hole where two outlines that ran
// opposite ways overlapped.
pub type Outline = List<Point>

pub fn top_left(square: grid.Square) -> Point {
  (F64(grid.column(square)) * square_size, F64(grid.row(square)) * square_size)
}

pub fn polygon(corners: [Point]) -> Outline {
  var turn = 0.0
  for at, (x, y) in corners {
    (next_x, next_y) = corners[(at + 1) % corners.size]
    turn += x * next_y - next_x * y
  }

  if turn < 0.0 { corners.reversed() } else { corners }
}

// A point is inside if a ray from it crosses the outline an odd number of times.
pub fn contains(outline: [Point], point: Point) -> Bool {
  (x, y) = point
  var is_inside = false
  for at, (from_x, from_y) in outline {
    (to_x, to_y) = outline[(at + 1) % outline.size]
    if (from_y > y) == (to_y > y) { continue }
    if x < from_x + (to_x - from_x) * (y - from_y) / (to_y - from_y) { is_inside = not is_inside }
  }

  is_inside
}

pub fn below(level: F64) -> Outline {
  polygon([(0, level), (width, level), (width, height), (0, height)])
}

// Everything under a smooth line that crosses the panel through these evenly spaced levels.
pub fn hills(levels: [F64]) -> Outline { polygon(wave(levels) + [(width, height), (0, height)]) }

pub fn ribbon(upper: [F64], lower: [F64]) -> Outline {
  polygon(wave(upper) + wave(lower).reversed())
}

// Everything under a jagged line that crosses the panel.
pub fn peaks(corners: [Point]) -> Outline { polygon(corners + [(width, height), (0, height)]) }

fn wave(levels: [F64]) -> List<Point> {
  steps_per_span = 12
  steps = (levels.size - 1) * steps_per_span
  List.filled_by(steps + 1, step => {
    span = min(step / steps_per_span, levels.size - 2)
    along = F64(step - span * steps_per_span) / F64(steps_per_span)
    eased = (1.0 - (along * pi).cos()) / 2.0
    (width * F64(step) / F64(steps), levels[span] + (levels[span + 1] - levels[span]) * eased)
  })
}

pub fn oval(x: F64, y: F64, half_width: F64, half_height: F64) -> Outline {
  corners = 40
  List.filled_by(corners, corner => {
    angle = tau * F64(corner) / F64(corners)
    (x + half_width * angle.cos(), y + half_height * angle.sin())
  })
}

pub fn disc(x: F64, y: F64, radius: F64) -> Outline { oval(x, y, radius, radius) }

pub fn cloud(x: F64, y: F64, size: F64) -> List<Outline> {
  [
    oval(x, y, size, size * 0.2),
    disc(x - size * 0.42, y - size * 0.14, size * 0.27),
    disc(x, y - size * 0.24, size * 0.38),
    disc(x + size * 0.44, y - size * 0.1, size * 0.24),
  ]
}

pub fn flower(x: F64, y: F64, radius: F64) -> List<Outline> {
  List.filled_by(5, petal => {
    // Adding x turns each flower a different way.
    angle = x + tau * F64(petal) / 5.0
    disc(x + 0.54 * radius * angle.cos(), y + 0.54 * radius * angle.sin(), 0.46 * radius)
  })
}

// A branch with rounded joints, whose radius tapers from `first` to `last`.
pub fn limb(joints: [Point], first: F64, last: F64) -> List<Outline> {
  radii = List.filled_by(joints.size, at => first + (last - first) * F64(at) / F64(joints.size - 1))
  var parts = List<Outline>()
  for at, (x, y) in joints {
    parts.push(disc(x, y, radii[at]))
    if at > 0 {
      parts.push(taper(joints[at - 1], radii[at - 1], (x, y), radii[at]))
    }
  }

  parts
}

fn taper(from: Point, from_radius: F64, to: Point, to_radius: F64) -> Outline {
  angle = (to.1 - from.1).atan2(to.0 - from.0) + pi / 2.0
  corners = [(from, from_radius), (to, to_radius), (to, -to_radius), (from, -from_radius)]
  polygon(corners.map(((end, out)) => (end.0 + out * angle.cos(), end.1 + out * angle.sin())))
}

// A fir tree whose trunk stands at (x, y).
pub fn fir(x: F64, y: F64, size: F64) -> Outline {
  half: [Point] = [
    (0.0, 1.0), (0.1, 0.76), (0.05, 0.77), (0.16, 0.54), (0.08, 0.56), (0.21, 0.32), (0.11, 0.35),
    (0.27, 0.1), (0.03, 0.13), (0.03, 0.0),
  ]
  right = half.map(((out, up)) => (x + out * size, y - up * size))
  left = half.reversed().map(((out, up)) => (x - out * size, y - up * size))
  polygon(right + left)
}

expect contains(disc(50, 50, 10), (56, 56)) and not contains(disc(50, 50, 10), (58, 58))
expect contains(hills([100, 300]), (300, 210)) and not contains(hills([100, 300]), (300, 190))
expect polygon([(0, 0), (0, 9), (9, 0)]) == polygon([(9, 0), (0, 9), (0, 0)])

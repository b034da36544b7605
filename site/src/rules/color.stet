// Colors, and the pigments that crushed glass comes in.
import json { Json }

pub type Channel = Int where 0 <= it <= 255
pub type Percent = Int where 0 <= it <= 100

pub data Color is Json { red: Channel, green: Channel, blue: Channel }

pub fn Color.new(red: Channel, green: Channel, blue: Channel) -> Color {
  Color { red, green, blue }
}

pub table Pigment | color: Color {
  snow            | Color(246, 243, 234)
  lemon           | Color(255, 226, 98)
  amber           | Color(250, 158, 44)
  poppy           | Color(220, 60, 48)
  rose            | Color(244, 128, 152)
  plum            | Color(108, 48, 134)
  cobalt          | Color(34, 76, 186)
  sky             | Color(124, 196, 242)
  teal            | Color(18, 154, 164)
  fern            | Color(122, 196, 76)
  pine            | Color(18, 94, 68)
  ink             | Color(22, 26, 62)
}

pub Pigment is Json

// Returns this color with `share` percent of it replaced by `other`.
pub fn Color.mix(self, other: Color, share: Percent) -> Color {
  Color(
    mix_channel(@red, other.red, share),
    mix_channel(@green, other.green, share),
    mix_channel(@blue, other.blue, share),
  )
}

fn mix_channel(from: Channel, to: Channel, share: Percent) -> Channel {
  claim min(from, to) <= result <= max(from, to)

  from + (to - from) * share / 100
}

// The square of the distance between two colors, which is 0 only if they're the same.
pub fn Color.gap(self, other: Color) -> Size {
  claim (result == 0) == (self == other)

  (red, green, blue) = (@red - other.red, @green - other.green, @blue - other.blue)
  red * red + green * green + blue * blue
}

expect Color(0, 200, 40).mix(Color(100, 0, 40), 25) == Color(25, 150, 40)
expect Color(1, 2, 3).gap(Color(3, 5, 9)) == 49

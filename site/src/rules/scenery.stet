// The drawings of the landscapes, on a panel that's 600 wide and 400 high.
import ./color { Percent, Pigment }
import ./landscape { Landscape, Layer }
import ./shapes { Outline, below, disc, fir, hills, oval, polygon }

fn plain(pigment: Pigment, take outlines: List<Outline>) -> Layer {
  Layer { color: pigment.color, outlines }
}

// A layer in a color that no scoop has, and that only blending can reach.
fn mixed(main: Pigment, other: Pigment, share: Percent, take outlines: List<Outline>) -> Layer {
  Layer { color: main.color.mix(other.color, share), outlines }
}

pub fn sunset_lake() -> Landscape {
  [
    mixed(:rose, :plum, 15, [below(0)]),
    mixed(:rose, :amber, 45, [hills([78, 56, 84, 62, 76])]),
    mixed(:amber, :lemon, 15, [hills([118, 136, 112, 132])]),
    plain(:lemon, [disc(350, 168, 68)]),
    plain(:plum, [
      polygon([
        (0, 160), (50, 118), (82, 140), (140, 92), (214, 176), (246, 164), (345, 246), (0, 246),
      ]),
      polygon([(335, 246), (440, 186), (468, 198), (540, 132), (600, 178), (600, 246)]),
    ]),
    plain(:teal, [below(244)]),
    mixed(:lemon, :amber, 30, [
      oval(350, 258, 78, 7), oval(340, 280, 58, 6), oval(358, 301, 42, 5), oval(346, 321, 24, 4),
    ]),
    plain(:ink, [
      hills([318, 346, 388, 376, 338]),
      fir(52, 338, 170),
      fir(128, 356, 116),
      fir(556, 354, 124),
    ]),
  ]
}

// The drawings of the landscapes, on a panel that's 600 wide and 400 high.
import ./color { Percent, Pigment }
import ./landscape { Landscape, Layer }
import ./shapes {
  Outline, below, cloud, disc, fir, flower, hills, limb, oval, peaks, polygon, ribbon,
}

fn plain(pigment: Pigment, take outlines: List<Outline>) -> Layer {
  Layer { color: pigment.color, outlines }
}

// A layer in a color that no scoop has, and that only blending can reach.
fn mixed(main: Pigment, other: Pigment, share: Percent, take outlines: List<Outline>) -> Layer {
  Layer { color: main.color.mix(other.color, share), outlines }
}

// Each disc is given by its middle and its radius.
fn discs(all: [(F64, F64, F64)]) -> List<Outline> {
  all.map(((x, y, radius)) => disc(x, y, radius))
}

pub fn sunset_lake() -> Landscape {
  [
    mixed(:rose, :plum, 15, [below(0)]),
    mixed(:rose, :amber, 45, [hills([78, 56, 84, 62, 76])]),
    mixed(:amber, :lemon, 15, [hills([118, 136, 112, 132])]),
    plain(:lemon, [disc(350, 168, 68)]),
    plain(:plum, [
      polygon([
        (0, 160), (50, 118), (82, 140), (140, 92), (214, 176), (246, 164), (345, 246), (0, 246),
      ]),
      polygon([(335, 246), (440, 186), (468, 198), (540, 132), (600, 178), (600, 246)]),
    ]),
    plain(:teal, [below(244)]),
    mixed(:lemon, :amber, 30, [
      oval(350, 258, 78, 7), oval(340, 280, 58, 6), oval(358, 301, 42, 5), oval(346, 321, 24, 4),
    ]),
    plain(:ink, [
      hills([318, 346, 388, 376, 338]),
      fir(52, 338, 170),
      fir(128, 356, 116),
      fir(556, 354, 124),
    ]),
  ]
}

pub fn poppy_field() -> Landscape {
  poppies: [(F64, F64, F64)] = [
    (52, 342, 54), (160, 358, 46), (256, 334, 40), (356, 364, 44), (540, 352, 48), (448, 340, 22),
    (128, 280, 22), (206, 272, 13),
  ]
  cypresses = [oval(450, 196, 24, 124), oval(494, 230, 20, 92), oval(550, 208, 28, 118)]
  [
    plain(:sky, [below(0)]),
    mixed(:sky, :snow, 40, [hills([128, 112, 134, 118])]),
    plain(:snow, cloud(150, 72, 104) + cloud(350, 112, 58)),
    plain(:fern, [hills([156, 138, 190, 180, 156])]),
    plain(:lemon, [hills([204, 196, 218, 236])]),
    plain(:pine, cypresses + [hills([312, 322, 304, 290])]),
    plain(:poppy, poppies.flat_map(((x, y, radius)) => flower(x, y, radius))),
    plain(:lemon, poppies.map(((x, y, radius)) => disc(x, y, radius / 4.5))),
  ]
}

pub fn red_mesa() -> Landscape {
  cactus = limb([(122, 384), (122, 206)], 17, 15)
    + limb([(122, 316), (84, 308), (76, 292), (76, 254)], 12, 11)
    + limb([(122, 296), (160, 288), (168, 272), (168, 232)], 12, 11)
  [
    plain(:teal, [below(0)]),
    mixed(:lemon, :teal, 30, [hills([92, 108, 84, 100])]),
    plain(:lemon, [disc(210, 146, 76)]),
    plain(:plum, [
      peaks([
        (0, 176), (52, 176), (66, 208), (110, 226), (222, 228), (240, 196), (290, 196), (310, 232),
        (600, 222),
      ]),
    ]),
    plain(:poppy, [
      polygon([
        (280, 300), (352, 226), (366, 108), (452, 104), (462, 190), (480, 194), (486, 122),
        (506, 122), (514, 196), (528, 194), (536, 134), (600, 130), (600, 320),
      ]),
    ]),
    plain(:amber, [hills([262, 256, 284, 298, 282])]),
    mixed(:amber, :poppy, 35, [hills([366, 346, 372, 330])]),
    plain(:pine, cactus),
  ]
}

pub fn lighthouse() -> Landscape {
  [
    plain(:cobalt, [below(0)]),
    mixed(:sky, :cobalt, 15, [hills([150, 168, 146, 160])]),
    plain(:lemon, [
      polygon([(450, 72), (0, 6), (0, 124)]),
      polygon([(450, 72), (600, 48), (600, 94)]),
      disc(450, 72, 22),
    ]),
    plain(:teal, [below(262)]),
    mixed(:sky, :teal, 25, [
      ribbon([292, 282, 294, 282, 294, 282, 292], [294, 294, 296, 294, 296, 294, 294]),
      ribbon([322, 340, 320, 342, 322, 340], [338, 342, 338, 344, 338, 342]),
      ribbon([382, 362, 384, 362, 382], [385, 382, 387, 382, 385]),
    ]),
    plain(:snow, [polygon([(424, 94), (476, 94), (498, 304), (402, 304)])]),
    plain(:poppy, [
      polygon([(418, 56), (450, 24), (482, 56)]),
      oval(450, 94, 38, 7),
      polygon([(420, 130), (480, 130), (484, 170), (416, 170)]),
      polygon([(411, 212), (489, 212), (493, 254), (407, 254)]),
    ]),
    plain(:ink, [
      polygon([
        (268, 400), (306, 348), (338, 340), (372, 296), (470, 288), (540, 296), (600, 274),
        (600, 400),
      ]),
    ]),
  ]
}

pub fn cherry_peak() -> Landscape {
  tree = limb([(566, 400), (546, 300), (556, 210), (516, 130), (430, 76), (330, 56)], 27, 3)
    + limb([(556, 210), (590, 120)], 13, 7)
  [
    plain(:sky, [below(0)]),
    mixed(:snow, :rose, 25, [hills([176, 196, 170, 190])]),
    plain(:poppy, [disc(66, 132, 54)]),
    plain(:cobalt, [
      peaks([
        (0, 288), (90, 236), (160, 176), (222, 98), (272, 98), (336, 178), (410, 240), (520, 296),
        (600, 306),
      ]),
    ]),
    plain(:snow, [
      polygon([
        (160, 176), (222, 97), (272, 97), (336, 178), (298, 166), (284, 196), (252, 170),
        (222, 200), (204, 166),
      ]),
    ]),
    plain(:fern, [hills([310, 296, 324, 306])]),
    plain(:ink, tree),
    plain(:rose, discs([
      (574, 44, 62), (496, 42, 46), (436, 34, 30), (384, 46, 22), (334, 58, 15), (456, 124, 26),
      (486, 146, 20), (590, 118, 30), (404, 94, 16), (392, 150, 5), (440, 198, 6), (470, 246, 5),
      (418, 344, 6), (484, 366, 7),
    ])),
  ]
}

pub fn northern_lights() -> Landscape {
  [
    plain(:ink, [below(0)]),
    plain(:plum, [ribbon([64, 8, 66, 76, 22], [150, 100, 150, 170, 120])]),
    plain(:teal, [ribbon([104, 46, 102, 118, 62], [170, 110, 160, 180, 130])]),
    mixed(:fern, :teal, 15, [ribbon([140, 84, 134, 148, 98], [196, 150, 182, 196, 164])]),
    plain(:cobalt, [
      peaks([
        (0, 252), (70, 212), (120, 240), (196, 182), (280, 256), (340, 222), (400, 262), (500, 208),
        (600, 256),
      ]),
    ]),
    plain(
      :snow,
      [hills([312, 296, 312, 300])] + discs([
        (404, 36, 21), (36, 24, 3), (290, 20, 3), (340, 44, 2), (480, 26, 3), (530, 12, 2),
      ]),
    ),
    mixed(:snow, :cobalt, 25, [ribbon([372, 338, 356, 384], [376, 366, 384, 386])]),
    plain(:ink, [fir(544, 384, 190), fir(462, 350, 112), fir(50, 346, 104)]),
  ]
}

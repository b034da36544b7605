import ./color { Pigment }
import ./samples { all_amber, panel_of, tints_at }

test "a roll below the difference cracks a seam, and one that equals it doesn't" {
  panel = panel_of([each("amber2 teal5", "amber5 teal2")])
  expect fire(panel, [2; seam_count], all_amber).cracks[0]
  expect not fire(panel, [3; seam_count], all_amber).cracks[0]
}

test "the worst dice crack only the seams where different numbers meet" {
  fired = fire(panel_of(["amber2 teal2 . ink6", "rose3"]), [0; seam_count], all_amber)
  expect fired.crack_count() == 1
  expect fired.cracks[grid.seam_between(0, 6)]
}

test "a seam's risk is the share of the faces that crack it" {
  panel = panel_of(["amber1 teal{each(1..=6)}"])
  faces: [Roll] = [0, 1, 2, 3, 4, 5, 6, 7, 8, 9]
  expect risk(panel, 0)
    == 10 * faces.count(roll => fire(panel, [roll; seam_count], all_amber).cracks[0])
}

test "every face comes up about as often as the others" {
  var rng = random.new(1), counts = [0; die_faces]
  for _ in 0..500 {
    for roll in roll_dice(edit rng) { counts[roll] += 1 }
  }

  expect counts.all(count => 1750 < count < 2050)
}

test "a seam that cracks lets no color through, even in that firing" {
  panel = panel_of(["ink1 amber6"])
  expect tints_at(fire(panel, [4; seam_count], all_amber), 0)[0] == Pigment.ink.color
  expect tints_at(fire(panel, [5; seam_count], all_amber), 0)[0] != Pigment.ink.color
}

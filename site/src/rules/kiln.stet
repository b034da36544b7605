// What one firing does to a panel.
import json { Json }
import random { Rng }
import ./grid { Seam, Square, seam_count, square_count }
import ./melt
import ./panel { Panel, Tints, layer_count }

// The dice have ten faces, numbered from 0, so each point of difference is a 10% risk.
pub const die_faces = 10

pub type Roll = Int where 0 <= it < die_faces

// A roll for each seam. Only those on a strained seam matter.
pub type Dice = [Roll; seam_count]

pub fn roll_dice(edit rng: Rng) -> Dice {
  var dice: Dice = [0; seam_count]
  for seam in 0..seam_count { dice[seam] = rng.below(die_faces) }
  dice
}

// The chance, in percent, that the next firing cracks this seam.
pub fn risk(panel: Panel, seam: Seam) -> Int {
  claim result == if panel.cracks[seam] { 0 } else { 10 * (difference(panel, seam) else 0) }

  panel.strain(seam) * 100 / die_faces
}

// The difference between a seam's two expansion numbers, if it has glass on both sides.
spec fn difference(panel: Panel, seam: Seam) -> Int? {
  (a, b) = grid.ends(seam)
  (first, second) = ((try panel.squares[a]).scoop.expansion, (try panel.squares[b]).scoop.expansion)
  max(first, second) - min(first, second)
}

// The dice are read first, so a seam that cracks in this firing lets no color through in it.
pub fn fire(panel: Panel, dice: Dice, wanted: Tints) -> Panel {
  // A seam cracks exactly when its roll is below the difference, and a crack never heals.
  claim every seam in 0..seam_count {
    result.cracks[seam]
      == (panel.cracks[seam] or (difference(panel, seam) is some(gap) and dice[seam] < gap))
  }

  // Matching glass never cracks.
  claim every seam in 0..seam_count {
    if difference(panel, seam) == 0 { result.cracks[seam] == panel.cracks[seam] }
  }

  // A firing neither adds nor loses glass, and changes no expansion number.
  claim every square in 0..square_count {
    result.squares[square]?.scoop == panel.squares[square]?.scoop
  }

  // It leaves no glass unfired, and moves no color away from the one that's wanted.
  claim every square in 0..square_count {
    if result.squares[square] is some(after) and panel.squares[square] is some(before) {
      after.firings > 0 and every layer in 0..layer_count {
        after.tints[layer].gap(wanted[layer]) <= before.tints[layer].gap(wanted[layer])
      }
    }
  }

  melt.blend(crack(panel, dice), wanted)
}

fn crack(panel: Panel, dice: Dice) -> Panel {
  var cracks = panel.cracks
  for seam in 0..seam_count {
    if dice[seam] < panel.strain(seam) { cracks[seam] = true }
  }

  Panel { ..panel, cracks }
}

// Colors never blend across a crack. Take two panels that end a firing with the same cracks, and
// that had the same glass on a square and on each neighbor that no crack now parts it from.
// Whatever lay on the other squares, that square comes out the same in both.
pub proof fn cracks_stop_color(a: Panel, b: Panel, dice: Dice, wanted: Tints, square: Square) {
  require fire(a, dice, wanted).cracks == fire(b, dice, wanted).cracks
  require a.squares[square] == b.squares[square]
  require every other in 0..square_count {
    if grid.are_adjacent(square, other)
        and not fire(a, dice, wanted).cracks[grid.seam_between(square, other)] {
      a.squares[other] == b.squares[other]
    }
  }

  claim fire(a, dice, wanted).squares[square] == fire(b, dice, wanted).squares[square]

  melt.blends_locally(crack(a, dice), crack(b, dice), wanted, square)
}

// One die, on a seam where different numbers meet.
pub data Trial is Json { key seam: Seam, difference: Int, roll: Roll, has_cracked: Bool }

// Whether a seam is still whole, and has different numbers on its two sides.
spec fn is_strained(panel: Panel, seam: Seam) -> Bool {
  not panel.cracks[seam] and difference(panel, seam) is some(gap) and gap > 0
}

// A true account of a firing has one die for each strained seam, and no others. Each gives its own
// seam's difference and roll, and says whether that seam cracked.
pub spec fn is_true_account(shown: [Trial], before: Panel, dice: Dice, after: Panel) -> Bool {
  (every seam in 0..seam_count {
    shown.count(trial => trial.seam == seam) == if is_strained(before, seam) { 1 } else { 0 }
  })
    and every trial in shown {
      trial.difference == difference(before, trial.seam)
        and trial.roll == dice[trial.seam]
        and trial.has_cracked == after.cracks[trial.seam]
    }
}

// Lists the dice that mattered in a firing that turned `before` into `after`.
pub fn trials(before: Panel, dice: Dice, after: Panel) -> List<Trial> {
  claim is_true_account(result, before, dice, after)

  var found = List<Trial>()
  for seam in 0..seam_count {
    invariant every other in 0..seam_count {
      found.count(trial => trial.seam == other)
        == if other < seam and is_strained(before, other) { 1 } else { 0 }
    }

    difference = before.strain(seam)
    if difference > 0 {
      found.push(Trial { seam, difference, roll: dice[seam], has_cracked: after.cracks[seam] })
    }
  }

  found
}

// What a player can expect of one more firing. It never looks at the dice that will really be
// rolled.
import random
import ./grid { seam_count }
import ./kiln
import ./landscape { Target }
import ./melt
import ./panel { Panel }
import ./price

// This many put the estimate within about five points of the true chance.
const rehearsals = 400

// A chance in percent is rounded to the nearest 5. `slight` is one that would round to 0.
pub type Danger = impossible | slight | about(percent: Int)

pub data Forecast { dollars_if_all_hold: Int, danger: Danger? }

// The danger is that the next offer will be less than `dollars_now`.
pub fn next_firing(panel: Panel, target: Target, dollars_now: Int) -> Forecast {
  // No offer is negative, so there's a danger to speak of just when there's something to lose.
  claim (result.danger is not none) == (dollars_now > 0)

  // The player is never told that there's no danger while a seam could still crack.
  claim if result.danger == :impossible {
    every seam in 0..seam_count { kiln.risk(panel, seam) == 0 }
  }

  Forecast {
    dollars_if_all_hold: price.appraise(melt.blend(panel, target.wanted), target).dollars,
    danger: if dollars_now > 0 { danger(panel, target, dollars_now) } else { none },
  }
}

fn danger(panel: Panel, target: Target, dollars_now: Int) -> Danger {
  var rng = random.new(0), falls = 0
  for _ in 0..rehearsals {
    fired = kiln.fire(panel, kiln.roll_dice(edit rng), target.wanted)
    if price.appraise(fired, target).dollars < dollars_now { falls += 1 }
  }

  percent = (falls * 20 + rehearsals / 2) / rehearsals * 5
  if percent > 0 { return :about(percent) }
  for seam in 0..seam_count {
    if panel.strain(seam) > 0 { return :slight }
  }

  :impossible
}

// Plays back a firing that has already been decided: the heat, the dice one by one, and the
// cooling.
import ./rules/game { Game }
import ./rules/grid
import ./rules/kiln { Trial }
import ./sound

pub data Firing { before: Game, after: Game }

pub var firing: Firing? = none
pub var dice_landed = 0
pub var is_cooling = false

pub live is_playing = @firing is not none

// The dice land from left to right.
pub live trials = (@firing?.after.last_trials else []).sorted_by(trial => distance_across(trial))

pub live new_cracks =
  @trials[..@dice_landed].filter(trial => trial.has_cracked).map(trial => trial.seam)

fn distance_across(trial: Trial) -> Int {
  (a, b) = grid.ends(trial.seam)
  grid.column(a) + grid.column(b)
}

pub action play(before: Game, after: Game) {
  skip if running

  @firing = Firing { before, after }
  sound.roar()
  await sleep(900ms)
  for trial in copy @trials {
    @dice_landed += 1
    if trial.has_cracked { sound.crack() } else { sound.die() }
    await sleep(if trial.has_cracked { 200ms } else { 40ms })
  }

  await sleep(600ms)
  @is_cooling = true
  await sleep(1200ms)
  clear()
}

pub fn skip_to_end() {
  play.stop()
  clear()
}

fn clear() {
  @dice_landed = 0
  @is_cooling = false
  @firing = none
}

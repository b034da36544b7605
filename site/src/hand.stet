// The scoop that the player is holding, and the supplies that have been chosen for it.
import ./bench
import ./numbers
import ./playback
import ./rules/game { Pick }
import ./rules/grid { Square }
import ./rules/panel { Glass, Panel, Scoop }
import ./rules/supplies

// Where the scoop was picked up, and the square that it's over.
pub var pick: Pick? = none
pub var aimed_at: Square? = none

// What the supplies that have been chosen make of it. Nothing is paid until it's laid.
var treated: Scoop? = none

live as_dealt = if @pick is some(pick) { bench.game.scoop_at(pick) } else { none }

// Another tab's sale at a loss can leave too little for the supplies that were chosen.
pub live scoop = if @treated is some(treated) and can_treat(treated) { treated } else { @as_dealt }

pub live supplies_chosen = @as_dealt.map(dealt => supplies.needed(dealt, @scoop else dealt)) else 0

pub live cost = bench.game.cost_of_more(@supplies_chosen)

// Taking back a scoop that brought new trays would let the player draft with those in mind.
pub live is_final = @pick is some(pick) and bench.game.brings_trays(pick)

// The panel as it would be if the scoop were laid where it's aimed.
pub live preview = previewed_panel()

fn previewed_panel() -> Panel {
  var panel = bench.shown.panel
  if @scoop is some(scoop) and @aimed_at is some(square) and can_lay_on(square) {
    panel.squares[square] = Glass(scoop)
  }

  panel
}

pub fn pick_up(pick: Pick) {
  if playback.is_playing { return }
  if @pick != pick { hold(pick) }
  numbers.show()
}

pub fn put_down() { hold(none) }

pub fn hold(pick: Pick?) {
  @pick = pick
  @treated = none
}

pub fn can_treat(scoop: Scoop) -> Bool {
  @pick is some(pick) and bench.game.can_treat(pick, scoop, bench.to_spend)
}

pub fn treat(scoop: Scoop) {
  if can_treat(scoop) { @treated = scoop }
}

pub fn aim_at(square: Square?) { @aimed_at = square }

pub fn can_lay_on(square: Square) -> Bool {
  @pick is some(pick) and bench.game.can_lay(pick, square)
}

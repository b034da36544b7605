// The player's moves. Each opens with `begin_move`, and ends by saving its game in `move_to`.
import ./audit
import ./bench
import ./gallery
import ./hand
import ./history
import ./numbers
import ./playback
import ./rules/game { Game, PanelId, Pick, fresh_seed }
import ./rules/grid { Square }
import ./rules/losses
import ./rules/orders { Order }
import ./rules/price
import ./rules/purse { PastPanels }
import ./save
import ./save_format { Save }
import ./sound
import ./tabs

// Returns the game that a move starts from. There's none if this tab was behind another, and the
// move is then dropped, since it was chosen for a game that has gone.
fn begin_move() -> Game? {
  if tabs.catch_up() == :was_behind { none } else { bench.game }
}

pub fn lay(square: Square) {
  game = begin_move() else return
  pick = hand.pick else return
  var next = copy game
  if not next.lay(pick, square, treated: hand.scoop, purse: bench.to_spend) { return }
  sound.pour()
  if hand.is_final { history.forget() } else { history.record(game) }
  move_to(next)
}

pub fn take_back() {
  var game = begin_move() else return
  if history.step_back(edit game) { move_to(game) }
}

pub fn fire() {
  game = begin_move() else return
  var next = copy game
  if playback.is_playing or not next.fire() { return }
  playback.play(game, next)
  Window.scroll_into_view("board")
  history.forget()
  numbers.hide()
  move_to(next)
}

pub fn sell() {
  var game = begin_move() else return
  if playback.is_playing { return }
  sale = game.sell() else return
  gallery.record(game.id(), sale)
  sound.chime(price.stars(sale.dollars))
  history.forget()
  numbers.hide()
  move_to(game)
}

// `scrapping` is the panel that the player has agreed to lose, if any. Returns false, and does
// nothing, if that one has left the bench, or if a panel would be lost without being agreed to.
pub fn start(order: Order, scrapping: PanelId? = none) -> ignorable Bool {
  game = begin_move() else return false
  may_leave = if scrapping is some(id) { game.id() == id } else { not game.is_under_way() }
  if may_leave { replace_game(game, Game(order, fresh_seed())) }
  may_leave
}

// Does nothing unless the panel with this id is still on the bench.
pub fn start_over(id: PanelId) {
  game = begin_move() else return
  if bench.can_start_over and game.id() == id and game.started_over(fresh_seed()) is some(next) {
    replace_game(game, next)
  }
}

fn replace_game(leaving: Game, take next: Game) {
  playback.skip_to_end()
  history.forget()
  numbers.show()
  move_to(next, past: purse.after_leaving(audit.past_panels, leaving))
}

// An open tray's next scoop is picked up for the player, which saves a click.
fn move_to(take next: Game, take past: PastPanels? = none) {
  hand.hold(next.open_tray.map(tray => Pick { tray, position: 0 }))
  listed = losses.with_sales_listed(past else audit.past_panels, gallery.costs)
  save.write(Save(next, gallery.unfiled, listed))
}

// The game that's being played, and what the player is in the middle of doing with it.
import format { Flat }
import extra/undo
import ./audit
import ./bench
import ./ledger
import ./playback
import ./rules/game { Game, Pick, fresh_seed }
import ./rules/grid { Square }
import ./rules/orders { Order }
import ./rules/panel { Glass, Panel, Scoop }
import ./rules/price
import ./rules/purse { Books }
import ./rules/supplies
import ./save { Save }
import ./sound
import ./tabs

// The scoop that's been picked up, and the square that it's over.
pub var held: Pick? = none
pub var aimed_at: Square? = none

// What the supplies that have been chosen make of the held scoop. Nothing is paid until it's laid.
var treated: Scoop? = none

// The numbers are put away after a firing, so that the picture can be seen.
pub var shows_numbers = true

var history = undo.History<Game>.new()

pub live can_undo = @history.can_undo()

pub live can_start_over = bench.game.is_under_way() and not playback.is_playing

live held_as_dealt = if @held is some(pick) { bench.game.scoop_at(pick) } else { none }

// Another tab's sale at a loss can leave too little for the supplies that were chosen.
pub live held_scoop = if @treated is some(scoop) and can_treat(scoop) {
  scoop
} else {
  @held_as_dealt
}

pub live supplies_chosen =
  @held_as_dealt.map(dealt => supplies.needed(dealt, @held_scoop else dealt)) else 0

pub live held_cost = bench.game.cost_of_more(@supplies_chosen)

// Taking back a scoop that brought new trays would let the player draft with those in mind.
pub live is_held_final = @held is some(pick) and bench.game.brings_trays(pick)

// The panel as it would be if the held scoop were laid where it's aimed.
pub live preview = previewed_panel()

fn previewed_panel() -> Panel {
  var panel = bench.shown.panel
  if @held_scoop is some(scoop) and @aimed_at is some(square) and can_lay_on(square) {
    panel.squares[square] = Glass(scoop)
  }

  panel
}

pub fn toggle_numbers() { @shows_numbers = not @shows_numbers }

pub fn pick_up(pick: Pick) {
  if playback.is_playing { return }
  if @held != pick { hold(pick) }
  @shows_numbers = true
}

pub fn put_down() { hold(none) }

fn hold(pick: Pick?) {
  @held = pick
  @treated = none
}

pub fn can_treat(scoop: Scoop) -> Bool {
  @held is some(pick) and bench.game.can_treat(pick, scoop, bench.to_spend)
}

pub fn treat(scoop: Scoop) {
  if can_treat(scoop) { @treated = scoop }
}

pub fn aim_at(square: Square?) { @aimed_at = square }

pub fn can_lay_on(square: Square) -> Bool {
  @held is some(pick) and bench.game.can_lay(pick, square)
}

// Every move begins here, and starts from the game that this returns. There's none if the tab was
// behind another, and the move is then dropped, since it was chosen for a game that has gone.
fn begin_move() -> Game? {
  if tabs.catch_up() == :was_behind { none } else { bench.game }
}

pub fn lay(square: Square) {
  game = begin_move() else return
  pick = @held else return
  var next = copy game
  if not next.lay(pick, square, treated: @held_scoop, purse: bench.to_spend) { return }
  sound.pour()
  if @is_held_final { forget_moves() } else { @history.record(game) }
  move_to(next)
}

pub fn take_back() {
  var game = begin_move() else return
  if @history.undo(edit game) { move_to(game) }
}

pub fn fire() {
  game = begin_move() else return
  var next = copy game
  if playback.is_playing or not next.fire() { return }
  playback.play(game, next)
  Window.scroll_into_view("board")
  forget_moves()
  @shows_numbers = false
  move_to(next)
}

pub fn sell() {
  var game = begin_move() else return
  if playback.is_playing { return }
  sale = game.sell() else return
  ledger.record(game.seed, sale)
  sound.chime(price.stars(sale.dollars))
  forget_moves()
  @shows_numbers = false
  move_to(game)
}

// `scrapping` is the panel that the player has agreed to lose, if any. Returns false, and does
// nothing, if that one has left the bench, or if a panel would be lost without being agreed to.
pub fn start(order: Order, scrapping: Int? = none) -> ignorable Bool {
  game = begin_move() else return false
  may_leave = if scrapping is some(seed) { game.seed == seed } else { not game.is_under_way() }
  if may_leave { replace_game(game, Game(order, fresh_seed())) }
  may_leave
}

// Does nothing unless the panel with this seed is still on the bench.
pub fn start_over(seed: Int) {
  game = begin_move() else return
  if @can_start_over and game.seed == seed and game.started_over(fresh_seed()) is some(next) {
    replace_game(game, next)
  }
}

fn replace_game(leaving: Game, take next: Game) {
  playback.skip_to_end()
  forget_moves()
  @shows_numbers = true
  move_to(next, books: purse.after_leaving(audit.books, leaving))
}

// An open tray's next scoop is picked up for the player, which saves a click.
fn move_to(take next: Game, take books: Books? = none) {
  hold(next.open_tray.map(tray => Pick { tray, position: 0 }))
  listed = purse.after_selling(books else audit.books, ledger.costs)
  save.write(Save { game: Flat(next), unfiled_sales: ledger.unfiled, books: Flat(listed) })
}

// Forgets the moves that led here, so that Undo can't go back past this point.
pub fn forget_moves() {
  @history.clear()
  put_down()
}

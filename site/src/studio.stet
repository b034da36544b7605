// The game that's being played, and what the player is in the middle of doing with it.
import format { Flat }
import extra/undo
import ./ledger
import ./playback
import ./rules/game { Game, Pick, fresh_seed }
import ./rules/grid { Square }
import ./rules/orders { Order }
import ./rules/panel { Glass, Panel, Scoop }
import ./rules/price
import ./rules/purse { Books }
import ./rules/supplies
import ./save { Save }
import ./sound
import ./tabs

// Whether the ledger has every sale that it's going to, so that any other is gone.
live has_all_sales = ledger.is_read
  and (save.contents?.unfiled_sales.keys() else []).all(key => ledger.profits.has(key))

live books = if @has_all_sales {
  purse.audited(ledger.profits, ledger.unreadable, save.books, save.game)
} else {
  save.books
}

var lost_before_this_visit = save.books.lost.size
pub live newly_lost = @books.lost.size - @lost_before_this_visit

pub live latest = settled(
  if @has_all_sales { purse.affordable(ledger.profits, @books, save.game) } else { save.game }
)

// A sale that's in the gallery stands, even if the game's own save has missed it.
fn settled(game: Game) -> Game {
  sale = ledger.sale_of(game.seed) else return game
  if game.is_sold and game.sale() == sale { return game }
  Game.from_sale(sale, game.seed) else game
}

live balance = purse.balance(ledger.profits, @books, @latest)

// The balance can be negative while the gallery is loading. So it can if two tabs that couldn't
// save have each sold a panel that was bought with the same money. No sale may be lost, so that's
// owed.
pub live to_spend: Size = max(@balance, 0)
pub live owed = if @has_all_sales { max(-@balance, 0) } else { 0 }

// A firing is saved before it's shown, so a reload can't dodge it. Until it has played out, the
// page shows the game as it was, and takes no moves.
pub live current = playback.firing?.before else @latest

// The scoop that's been picked up, and the square that it's over.
pub var held: Pick? = none
pub var aimed_at: Square? = none

// What the supplies that have been chosen make of the held scoop. Nothing is paid until it's laid.
var treated: Scoop? = none

// The numbers are put away after a firing, so that the picture can be seen.
pub var shows_numbers = true

var history = undo.History<Game>.new()

pub live can_undo = @history.can_undo()

// The seed of the panel that starting another order would throw away.
pub live at_stake = if @latest.is_under_way() { @latest.seed } else { none }

pub live can_start_over = @current.is_under_way() and not playback.is_playing

live held_as_dealt = if @held is some(pick) { @current.scoop_at(pick) } else { none }

// Another tab's sale at a loss can leave too little for the supplies that were chosen.
pub live held_scoop = if @treated is some(scoop) and can_treat(scoop) {
  scoop
} else {
  @held_as_dealt
}

pub live supplies_chosen =
  @held_as_dealt.map(dealt => supplies.needed(dealt, @held_scoop else dealt)) else 0

pub live held_cost = @current.cost_of_more(@supplies_chosen)

// Taking back a scoop that brought new trays would let the player draft with those in mind.
pub live is_held_final = @held is some(pick) and @current.brings_trays(pick)

// The panel as it would be if the held scoop were laid where it's aimed.
pub live preview = previewed_panel()

fn previewed_panel() -> Panel {
  var panel = @current.panel
  if @held_scoop is some(scoop) and @aimed_at is some(square) and can_lay_on(square) {
    panel.squares[square] = Glass(scoop)
  }

  panel
}

fn fresh_game(order: Order) -> Game { Game(order, fresh_seed()) }

pub fn toggle_numbers() { @shows_numbers = not @shows_numbers }

pub fn pick_up(pick: Pick) {
  if playback.is_playing { return }
  if @held != pick { hold(pick) }
  @shows_numbers = true
}

pub fn put_down() { hold(none) }

fn hold(pick: Pick?) {
  @held = pick
  @treated = none
}

pub fn can_treat(scoop: Scoop) -> Bool {
  @held is some(pick) and @current.can_treat(pick, scoop, @to_spend)
}

pub fn treat(scoop: Scoop) {
  if can_treat(scoop) { @treated = scoop }
}

pub fn aim_at(square: Square?) { @aimed_at = square }

pub fn can_lay_on(square: Square) -> Bool { @held is some(pick) and @current.can_lay(pick, square) }

pub fn lay(square: Square) {
  if tabs.catch_up() == :was_behind { return }
  pick = @held else return
  var next = copy @current
  if not next.lay(pick, square, treated: @held_scoop, purse: @to_spend) { return }
  sound.pour()
  if @is_held_final { forget_moves() } else { @history.record(@current) }
  move_to(next)
}

pub fn take_back() {
  if tabs.catch_up() == :was_behind { return }
  var earlier = copy @current
  if @history.undo(edit earlier) { move_to(earlier) }
}

pub fn fire() {
  if tabs.catch_up() == :was_behind { return }
  var next = copy @current
  if playback.is_playing or not next.fire() { return }
  playback.play(@current, next)
  Window.scroll_into_view("board")
  forget_moves()
  @shows_numbers = false
  move_to(next)
}

pub fn sell() {
  if tabs.catch_up() == :was_behind or playback.is_playing { return }
  var next = copy @current
  sale = next.sell() else return
  ledger.record(next.seed, sale)
  sound.chime(price.stars(sale.dollars))
  forget_moves()
  @shows_numbers = false
  move_to(next)
}

// This doesn't wait for the gallery to load, since the next move will replace the save.
task record_missed_sales {
  restart on save.contents, @latest, ledger.profits

  if save.contents is some(contents) { ledger.recover(contents.unfiled_sales) }

  // Earlier versions of the page saved a sold game without its sale.
  if @latest.past_sale() is some(sale) { ledger.record(@latest.seed, sale) }
}

// Returns false, and does nothing, if that would throw a panel away.
pub fn start(order: Order) -> ignorable Bool {
  if tabs.catch_up() == :was_behind { return false }
  game = copy @latest
  if game.is_under_way() { return false }
  replace_game(game, fresh_game(order))
  true
}

// Returns false, and does nothing, unless the panel with this seed is still on the bench.
pub fn scrap(seed: Int, order: Order) -> Bool {
  if tabs.catch_up() == :was_behind { return false }
  game = copy @latest
  if game.seed != seed { return false }
  replace_game(game, fresh_game(order))
  true
}

// Does nothing unless the panel with this seed is still on the bench.
pub fn start_over(seed: Int) {
  if tabs.catch_up() == :was_behind or not @can_start_over { return }
  game = copy @latest
  if game.seed == seed and game.started_over(fresh_seed()) is some(next) {
    replace_game(game, next)
  }
}

fn replace_game(leaving: Game, take next: Game) {
  playback.skip_to_end()
  forget_moves()
  @shows_numbers = true
  move_to(next, books: purse.after_leaving(@books, leaving))
}

// An open tray's next scoop is picked up for the player, which saves a click.
fn move_to(take next: Game, take books: Books? = none) {
  hold(next.open_tray.map(tray => Pick { tray, position: 0 }))
  listed = purse.after_selling(books else @books, ledger.costs)
  save.write(Save { game: Flat(next), unfiled_sales: ledger.unfiled, books: Flat(listed) })
}

// Forgets the moves that led here, so that Undo can't go back past this point.
pub fn forget_moves() {
  @history.clear()
  put_down()
}

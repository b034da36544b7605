// One panel's game, from its first tray to its sale.
import json { Json }
import random
import ./grid { Square, seam_count, square_count }
import ./kiln { Trial }
import ./orders { Order }
import ./panel { Firings, Glass, Panel, Scoop, max_expansion, max_firings }
import ./price { Offer }
import ./supplies

pub const tray_count = 3
const scoops_per_tray = 4

// The trays use the seed's random streams below this one.
const first_dice_stream = 100

pub type Tray = List<Scoop>

// Says where a scoop is on the trays.
pub data Pick { tray: Size, position: Size }

// All the luck comes from the seed, so neither Undo nor a reload gives other trays or other dice.
pub type Game {
  pub readonly order: Order,
  pub readonly seed: Int,
  pub readonly panel: Panel = Panel {},
  pub readonly trays: List<Tray>,
  // The tray that's been started and not yet finished.
  pub readonly open_tray: Size? = none,
  pub readonly firings: Firings = 0,
  // The buyer's offer after each firing, in dollars.
  pub readonly offers: List<Int> = [],
  pub readonly last_trials: List<Trial> = [],
  pub readonly is_sold: Bool = false,
  // How many stains and fluxes have gone into the panel, counting any that a touch-up has covered.
  pub readonly supplies_used: Size = 0,
  // The seed that dealt the first three trays, if they were kept from a panel that was started
  // over.
  opening_seed: Int? = none,
}
  // The kiln never runs out while there's glass that it has yet to fire, which couldn't be sold.
  claim if @firings == max_firings { @trays.is_empty() and not @panel.has_unfired_glass() }
  // A sold panel takes no more glass.
  claim if @is_sold { @trays.is_empty() }
  // The dice on show always agree with their own faces, and with the cracks in the panel.
  claim every trial in @last_trials {
    trial.has_cracked == (trial.roll < trial.difference)
      and trial.has_cracked == @panel.cracks[trial.seam]
  }

pub Game is Json

pub fn fresh_seed() -> Int { Random.below(1_000_000_000_000) }

// What a panel's sale and its supplies are filed under. It's the game's seed as text, since the
// gallery's keys have to be text.
pub type PanelId = Text

pub fn id_of(seed: Int) -> PanelId {
  // No two panels share an id.
  claim result.to_int() == seed

  "{seed}"
}

pub fn seed_of(id: PanelId) -> Int { id.to_int() else panic("a panel's id is its seed") }

pub fn Game.id(self) -> PanelId { id_of(@seed) }

pub fn Game.new(order: Order, seed: Int) -> Game {
  claim result.opening() == result.trays

  Game { order, seed, trays: deal(order, seed, 0, scoops_per_tray) }
}

// The three trays that the panel began with.
fn Game.opening(self) -> List<Tray> { deal(@order, @opening_seed else @seed, 0, scoops_per_tray) }

// A bare panel with this one's order and opening. It needs a new seed, since a panel's bill and its
// sale are filed under that, and the player has seen the old one's later trays and dice.
pub fn Game.started_over(self, seed: Int) -> Game? {
  claim (result is none) == (@is_sold or @panel.squares.all(glass => glass is none))

  // It's a new game of the same order in all but its trays, and they'll come back next time too.
  claim if result is some(next) {
    next == Game { ..Game(@order, seed), trays: @opening(), opening_seed: next.opening_seed }
      and next.opening() == @opening()
  }

  // Nothing of the old panel is left to be sold or paid for, and there's a whole draft to play.
  claim if result is some(next) {
    next.order == @order
      and next.panel == Panel {}
      and next.firings == 0
      and next.supply_bill() == 0
      and next.trays.size == 3
      and next.trays.all(tray => tray.size == 4)
  }

  if not @is_under_way() { return none }
  Game { order: @order, seed, trays: @opening(), opening_seed: @opening_seed else @seed }
}

fn deal(order: Order, seed: Int, stream: Int, size: Size) -> List<Tray> {
  var rng = random.stream(seed, stream)
  stock = orders.stock(order)
  List.filled_by(tray_count, _ => List.filled_by(size, _ => Scoop {
    pigment: stock[rng.below(stock.size)],
    expansion: rng.between(1, max_expansion),
  }))
}

fn Game.fresh_trays(self, size: Size) -> List<Tray> {
  progress = square_count - @panel.bare_count() + @firings
  deal(@order, @seed, progress, size)
}

pub fn Game.scoop_at(self, pick: Pick) -> Scoop? { (try @trays.get(pick.tray)).get(pick.position) }

// Glass can only be covered once there's no bare square left.
pub fn Game.can_lay(self, pick: Pick, square: Square) -> Bool {
  @scoop_at(pick) is not none and (@panel.squares[square] is none or @panel.is_full())
}

// A tray's last scoop brings new trays, unless it leaves the panel full.
pub fn Game.brings_trays(self, pick: Pick) -> Bool {
  @trays.get(pick.tray)?.size == 1 and @panel.bare_count() > 1
}

pub fn Game.supply_bill(self) -> Int { supplies.bill(@supplies_used) }

// What this many more supplies would add to the bill.
pub fn Game.cost_of_more(self, count: Size) -> Int {
  supplies.bill(@supplies_used + count) - @supply_bill()
}

pub fn Game.can_treat(self, pick: Pick, treated: Scoop, purse: Size) -> Bool {
  dealt = @scoop_at(pick) else return false
  (treated.pigment == dealt.pigment or orders.stock(@order).has(treated.pigment))
    and @cost_of_more(supplies.needed(dealt, treated)) <= purse
}

// Laying a tray's first scoop drafts that tray, and the others are taken away. To use supplies,
// pass the scoop as they've made it, and the dollars that there are to spend.
pub fn Game.lay(
  edit self,
  pick: Pick,
  square: Square,
  treated: Scoop? = none,
  purse: Size = 0,
) -> Bool {
  // 1. When it's refused. A scoop that's as it was dealt is never refused for its price.
  spec is_allowed = if treated is some(scoop) { old @can_treat(pick, scoop, purse) } else { true }
  claim result == (old @can_lay(pick, square) and is_allowed) and not (result and old @is_sold)
  claim if treated is none or treated == old @scoop_at(pick) {
    result == old @can_lay(pick, square)
  }

  claim result or identical(self, old self)

  // 2. The square. No glass is covered while a square is still bare.
  claim if result and (old @panel).squares[square] is not none {
    every other in 0..square_count { (old @panel).squares[other] is not none }
  }

  // It gets the scoop as ordinary new glass, with no mark for the kiln or the buyer to go by.
  claim if result {
    @panel.squares[square]?.scoop == if treated is none { old @scoop_at(pick) } else { treated }
  }

  claim if result and @panel.squares[square] is some(glass) { glass == Glass(glass.scoop) }

  // That has only its own color, so none comes from what it covers or from across a crack.
  claim if result and @panel.squares[square] is some(glass) {
    every tint in glass.tints { tint == glass.scoop.pigment.color }
  }

  // It has to be fired before it's sold, so it can't dodge the dice.
  claim if result { not @can_sell() }

  // 3. The supplies. Each change of color or number is one, and a stain is a color that the order
  // stocks. No scoop costs more than there is to spend.
  claim if result and old @scoop_at(pick) is some(dealt) and @panel.squares[square] is some(glass) {
    @supplies_used - old @supplies_used
        == (if glass.scoop.pigment == dealt.pigment { 0 } else { 1 })
          + (if glass.scoop.expansion == dealt.expansion { 0 } else { 1 })
      and (glass.scoop.pigment == dealt.pigment or orders.stock(@order).has(glass.scoop.pigment))
  }

  claim 0 <= @supply_bill() - old @supply_bill() <= purse

  // 4. The trays. Undo relies on `brings_trays`: such a scoop does deal again, and no other shows a
  // new scoop.
  claim if result and old @brings_trays(pick) { @open_tray is none and @trays.size == tray_count }
  claim if result and not old @brings_trays(pick) {
    every tray in @trays {
      every scoop in tray { (old @trays)[pick.tray].has(scoop) }
    }
  }

  // 5. Nothing else changes.
  claim every other in 0..square_count {
    other == square or @panel.squares[other] == (old @panel).squares[other]
  }

  claim @panel.cracks == old @panel.cracks
  claim @opening() == old @opening()
  claim identical(self, Game {
    ..old self,
    panel: @panel,
    trays: @trays,
    open_tray: @open_tray,
    supplies_used: @supplies_used,
  })

  if not @can_lay(pick, square) { return false }
  if treated is some(scoop) and not @can_treat(pick, scoop, purse) { return false }
  var tray = copy @trays[pick.tray]
  dealt = tray.remove(pick.position)
  laid = treated else dealt
  @panel.squares[square] = Glass(laid)
  @supplies_used += supplies.needed(dealt, laid)

  if tray.is_empty() {
    @open_tray = none
    @trays = if @panel.is_full() { [] } else { @fresh_trays(scoops_per_tray) }
  } else {
    @open_tray = pick.tray
    @trays = List.filled(@trays.size, List<Scoop>())
    @trays[pick.tray] = tray
  }

  true
}

// Supplies change nothing about the trays that follow a scoop, or the next firing's dice.
pub proof fn supplies_change_no_luck(
  game: Game,
  pick: Pick,
  square: Square,
  scoop: Scoop,
  purse: Size,
) {
  claim if after_laying(game, pick, square, scoop, purse) is some(treated) {
    after_laying(game, pick, square, none, 0) is some(plain)
      and treated.trays == plain.trays
      and treated.next_dice() == plain.next_dice()
  }
}

spec fn after_laying(
  game: Game,
  pick: Pick,
  square: Square,
  treated: Scoop?,
  purse: Size,
) -> Game? {
  var next = game
  if next.lay(pick, square, treated: treated, purse: purse) { next } else { none }
}

pub fn Game.is_under_way(self) -> Bool { not @is_sold and @panel.bare_count() < square_count }

// The last firing takes the trays away, so it's kept for a full panel.
pub fn Game.is_last_firing_waiting(self) -> Bool {
  @firings == max_firings - 1 and not @panel.is_full()
}

pub fn Game.can_fire(self) -> Bool {
  @is_under_way()
    and @open_tray is none
    and @firings < max_firings
    and not @is_last_firing_waiting()
}

fn Game.next_dice(self) -> kiln.Dice {
  var rng = random.stream(@seed, first_dice_stream + @firings)
  kiln.roll_dice(edit rng)
}

// A full panel is offered one scoop as a touch-up between firings.
pub fn Game.fire(edit self) -> Bool {
  // 1. When it's refused. Neither a sold panel nor one with a tray half laid goes into the kiln.
  claim result == old @can_fire() and @is_sold == old @is_sold
  claim if result { not old @is_sold and old @open_tray is none }
  claim result or identical(self, old self)

  // Between trays, an unsold panel with any glass on it gets six firings, and a full one seven.
  claim if old @is_under_way() and old @open_tray is none {
    result == (old @firings < if old @panel.is_full() { 7 } else { 6 })
  }

  // 2. The panel. No firing leaves a square bare for good, so an unfinished panel keeps its trays,
  // and a firing.
  claim if result {
    @panel == kiln.fire(old @panel, old @next_dice(), (old @order).target().wanted)
  }

  claim if result { @firings == old @firings + 1 }
  claim if result and not @panel.is_full() { @trays == old @trays and @firings < max_firings }

  // 3. The dice. Those that the player is shown are the ones that decided the cracks, and no seam
  // cracks without a die to show for it.
  claim if result {
    kiln.is_true_account(@last_trials, old @panel, old @next_dice(), @panel)
  }

  claim every seam in 0..seam_count {
    if @panel.cracks[seam] != (old @panel).cracks[seam] {
      any trial in @last_trials { trial.seam == seam and trial.has_cracked }
    }
  }

  // 4. The offer. You can sell after any firing, for the one that it adds to the list.
  claim if result { @can_sell() }
  claim if result { @offers == old @offers + [@offer().dollars] }

  // 5. It's still the same order, with the same luck and supplies.
  claim @order == old @order and @seed == old @seed and @supplies_used == old @supplies_used
  claim @opening() == old @opening()

  if not @can_fire() { return false }
  dice = @next_dice()
  fired = kiln.fire(@panel, dice, @order.target().wanted)
  @last_trials = kiln.trials(@panel, dice, fired)
  @panel = fired
  @firings += 1
  @offers.push(price.appraise(@panel, @order.target()).dollars)

  if @firings == max_firings { @trays = [] } else if @panel.is_full() { @trays = @fresh_trays(1) }

  true
}

pub fn Game.can_sell(self) -> Bool {
  not @is_sold and @firings > 0 and not @panel.has_unfired_glass()
}

pub fn Game.offer(self) -> Offer {
  // The buyer prices this game's own panel, cracks and all, against the landscape that they
  // ordered.
  claim price.is_fair(result, @panel, @order.target())

  price.appraise(@panel, @order.target())
}

pub data Sale is Json {
  order: Order,
  panel: Panel,
  firings: Firings,
  dollars: Int,
  supplies_used: Size = 0,
}

pub fn Sale.supply_bill(self) -> Int { supplies.bill(@supplies_used) }

// This is negative for a loss.
pub fn Sale.profit(self) -> Int { @dollars - @supply_bill() }

pub fn Game.sale(self) -> Sale {
  claim result.order == @order and result.panel == @panel and result.firings == @firings
  claim result.dollars == @offer().dollars and result.supplies_used == @supplies_used

  Sale {
    order: @order,
    panel: @panel,
    firings: @firings,
    dollars: @offer().dollars,
    supplies_used: @supplies_used,
  }
}

pub fn Game.sell(edit self) -> Sale? {
  claim (result is not none) == old @can_sell()

  // The picture that's kept is the whole panel, cracks included.
  claim if result is some(sale) {
    sale.panel == old @panel and sale.dollars == old @offer().dollars
  }

  // A sold game still has all that was sold, since the page saves its picture from there.
  claim if result is some(sale) {
    sale == old @sale() and sale == @sale()
  } else {
    identical(self, old self)
  }

  claim @supplies_used == old @supplies_used

  // A panel is never sold twice, or fired after its sale.
  claim if result is not none { not @can_sell() and not @can_fire() }
  claim if result is not none { not old @is_sold and @is_sold and @seed == old @seed }

  if not @can_sell() { return none }
  sale = @sale()
  @is_sold = true
  @trays = []
  sale
}

// The sale that this game has already made.
pub fn Game.past_sale(self) -> Sale? {
  claim (result is not none) == @is_sold
  claim if result is some(sale) { sale == @sale() }

  if @is_sold { @sale() } else { none }
}

// Rebuilds a sold game from its sale. Returns none if it has loose glass, which no real sale does.
pub fn Game.from_sale(sale: Sale, seed: Int) -> Game? {
  claim (result is none) == sale.panel.has_unfired_glass()
  claim if result is some(game) {
    (game.order, game.seed, game.panel, game.firings, game.supplies_used)
      == (sale.order, seed, sale.panel, sale.firings, sale.supplies_used)
  }

  claim if result is some(game) { game.is_sold and not game.can_sell() and not game.can_fire() }

  if sale.panel.has_unfired_glass() { return none }
  Game {
    order: sale.order,
    seed,
    panel: sale.panel,
    trays: [],
    firings: sale.firings,
    is_sold: true,
    supplies_used: sale.supplies_used,
  }
}

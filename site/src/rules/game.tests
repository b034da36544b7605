import json
import ./players

const first = Pick { tray: 0, position: 0 }

// Only this file can set a Game's fields, so the other tests build theirs with these two.
pub fn game_with(
  panel: Panel,
  seed: Int = 1,
  order: Order = :lake,
  supplies_used: Size = 0,
) -> Game {
  Game { order, seed, panel, trays: [], supplies_used }
}

pub fn with_left_tray(take game: Game, take tray: Tray) -> Game {
  game.trays[0] = tray
  game
}

fn careless_game() -> Game {
  var game = Game(:lake, 7)
  players.fill_carelessly(edit game)
  game
}

test "an empty panel can't be fired or sold" {
  var game = Game(:lake, 7)
  expect not game.fire() and game.sell() is none
}

test "a tray that's been started has to be finished" {
  var game = Game(:lake, 7)
  middle = Pick { tray: 1, position: 0 }
  dealt = game.trays
  expect game.lay(Pick { tray: 1, position: 3 }, 0)
  expect game.trays.map(tray => tray.size) == [0, 3, 0] and game.trays[1] == dealt[1][..3]
  expect not game.lay(first, 1) and not game.lay(middle, 0) and not game.fire()

  for square in 1..4 { expect game.lay(middle, square) }
  expect game.trays.map(tray => tray.size) == [4, 4, 4] and game.trays != dealt
}

test "a panel can be fired early, which doesn't change the trays" {
  var game = Game(:lake, 7)
  for square in 0..4 { expect game.lay(first, square) }
  dealt = game.trays
  expect game.fire() and game.can_sell() and game.trays == dealt
}

test "a full panel gets one touch-up between firings, which has to be fired before a sale" {
  var game = careless_game()
  expect game.trays.is_empty()
  expect game.fire() and game.trays.map(tray => tray.size) == [1, 1, 1]
  expect game.lay(first, 9) and game.trays.is_empty() and game.sell() is none
  expect game.fire() and game.panel.squares[9]?.firings == 1 and game.panel.squares[8]?.firings == 2
  expect game.sell() is not none and game.sell() is none
}

test "each firing rolls new dice" {
  var game = careless_game()
  expect game.fire()
  survivors = game.last_trials.filter(trial => not trial.has_cracked)
  expect game.fire()
  expect game.last_trials.map(trial => trial.seam) == survivors.map(trial => trial.seam)
  expect game.last_trials.map(trial => trial.roll) != survivors.map(trial => trial.roll)
}

// Each count should be about 200, give or take 13.
test "in every firing, each seam's die is fair, and follows neither its last roll nor the die before it" {
  firings = each(0..max_firings)
  var faces = [[0; kiln.die_faces]; seam_count], repeats = [0; seam_count], twins = [0; seam_count]
  for seed in 0..2000 {
    game = Game { order: :lake, seed, trays: [], firings }
    (dice, next) = (game.next_dice(), Game { ..game, firings: firings + 1 }.next_dice())
    for seam, roll in dice {
      faces[seam][roll] += 1
      if roll == next[seam] { repeats[seam] += 1 }
      if roll == dice[(seam + 1) % seam_count] { twins[seam] += 1 }
    }
  }

  expect faces.all(counts => counts.all(count => 135 < count < 265))
  expect [repeats, twins].all(counts => counts.all(count => 135 < count < 265))
}

test "the kiln runs out after seven firings" {
  expect players.offers_to_the_end(careless_game()).size == 7
}

type Move = lay_tray(Square) | lay_one(Square) | fire

fn make(edit game: Game, move: Move) {
  match move {
    :lay_tray(from) => for step in 0..8 { _ = game.lay(first, (from + step) % square_count) }
    :lay_one(square) => _ = game.lay(first, square)
    :fire => _ = game.fire()
  }
}

test "a player is never left with nothing to do" (order: Order, seed: Int, moves: List<Move>) {
  var game = Game(order, seed)
  squares = List.filled_by(square_count, at => at)
  for move in moves {
    make(edit game, move)
    expect game.can_fire() or game.can_sell() or squares.any(square => game.can_lay(first, square))
    expect game.last_trials.all(trial => trial.has_cracked == (trial.roll < trial.difference))
  }
}

test "however a game begins, its panel can still be filled, given all seven firings and sold" (
  order: Order,
  seed: Int,
  moves: List<Move>,
) {
  var game = Game(order, seed)
  for move in moves { make(edit game, move) }

  // This player fires whenever the kiln allows it.
  for square in 0..square_count {
    while game.fire() { expect game.can_sell() }
    if game.panel.squares[square] is none { expect game.lay(first, square) }
  }

  while game.fire() { expect game.can_sell() }
  expect game.panel.is_full() and game.firings == 7 and game.sell() is not none
}

// These hold the numbers to what makes the game worth playing.
test "care pays, and the right time to stop varies from game to game" {
  set_time_limit(120s)
  order = each(Order.all)
  var careful_total = 0, careless_total = 0, best_stops = Set<Int>()
  for seed in 0..100 {
    var careful = Game(order, seed), careless = Game(order, seed)
    players.fill_carefully(edit careful)
    players.fill_carelessly(edit careless)
    offers = players.offers_to_the_end(careful)
    careful_total += offers[3]
    careless_total += players.offers_to_the_end(careless)[3]
    for at, dollars in offers {
      if dollars == offers.max() { best_stops.add(at) }
    }
  }

  expect careful_total > careless_total * 3 / 2 and best_stops.size >= 5
}

// A save that breaks one of Game's claims is dropped, so every real one has to pass them.
test "a game reads back from its save after each firing, touch-up and sale" (
  order: Order,
  seed: Int,
) {
  var game = Game(order, seed)
  players.fill_carelessly(edit game)
  while game.fire() {
    var sold = copy game
    expect sold.sell() is not none and reads_back(sold) and reads_back(game)
    _ = game.lay(first, game.firings)
    expect reads_back(game)
  }
}

fn reads_back(game: Game) -> Bool { json.try_decode<Game>(json.encode(game)) == game }

// Lays a scoop or fires, this many times or until the kiln runs out.
fn play(edit game: Game, moves: Size) {
  for move in 0..moves { _ = game.lay(first, move % square_count) or game.fire() }
}

type Moves = Int where 1 <= it <= 40

test "however far a panel gets, and however often it's saved and started over, its opening returns" (
  order: Order,
  seeds: [u32; 4],
  moves: [Moves; 3],
) {
  var game = Game(order, seeds[0])
  dealt = copy game.trays
  for round, count in moves {
    play(edit game, count)
    saved = json.decode<Game>(json.encode(game))
    game = saved.started_over(seeds[round + 1]) else panic("it has glass, and isn't sold")
    expect game == Game { order, seed: seeds[round + 1], trays: dealt, opening_seed: seeds[0] }
  }
}

test "a bare panel or a sold one can't be started over" {
  var game = careless_game()
  expect game.fire() and game.sell() is not none
  expect game.started_over(8) is none and Game(:lake, 7).started_over(8) is none
}

test "the same moves after starting over meet other trays and other dice" {
  var game = Game(:lake, 7)
  play(edit game, 4)
  var again = game.started_over(8) else panic("it has glass, and isn't sold")
  play(edit again, 4)
  expect again.panel == game.panel and again.trays != game.trays
  expect again.next_dice() != game.next_dice()
}

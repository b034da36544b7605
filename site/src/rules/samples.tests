// Panels and games for the tests to share.
import ./color { Pigment }
import ./game { Game, Pick, Sale, game_with, with_left_tray }
import ./grid { Square, square_count }
import ./landscape { Target }
import ./panel { Glass, Panel, Scoop, Tints, layer_count }
import ./players

pub const all_amber: Tints = [Pigment.amber.color; layer_count]

// A plain amber landscape.
pub const amber_target = Target {
  wanted: all_amber,
  shares: [[100, 0, 0, 0, 0, 0, 0, 0]; square_count],
}

// Reads a word such as "amber3".
pub fn scoop_of(word: Str) -> Scoop {
  pigment = Pigment.from_name(word[..word.size - 1]) else panic("no such pigment")
  number = word[word.size - 1..].to_int() else panic("no expansion number")
  Scoop { pigment, expansion: number }
}

// Reads rows such as "amber3 . teal1", in which a dot is a bare square.
pub fn panel_of(rows: [Str]) -> Panel {
  var panel = Panel {}
  for row, line in rows {
    for column, word in line.split(' ').list() {
      if word != "." {
        panel.squares[row * grid.columns + column] = Glass(scoop_of(word))
      }
    }
  }

  panel
}

pub fn tints_at(panel: Panel, square: Square) -> Tints {
  panel.squares[square]?.tints else panic("that square is bare")
}

// Cracks the seam between each pair of squares.
pub fn cracked(take panel: Panel, pairs: [(Square, Square)]) -> Panel {
  for (a, b) in pairs { panel.cracks[grid.seam_between(a, b)] = true }
  panel
}

// A bare Sunset Lake, whose left tray holds rose 1, teal 1, rose 6 and teal 5.
pub fn bench_game() -> Game {
  with_left_tray(Game(:lake, 77), ["rose1", "teal1", "rose6", "teal5"].map(word => scoop_of(word)))
}

// That game, with its left tray laid as four of rose 1, for $50.
pub fn treated_game() -> Game {
  var game = bench_game()
  for square in 0..4 {
    expect game.lay(Pick { tray: 0, position: 0 }, square, treated: scoop_of("rose1"), purse: 55)
  }

  game
}

// A row of rose across the sky, whose squares have likenesses of 93, 92, 94, 94, 92 and 94. With
// this seed, B1–C1 rolls 2 and then 0, and E1–F1 rolls 1 and then 2.
pub fn rose_row() -> Game {
  game_with(panel_of(["rose1 rose1 rose3 rose3 rose3 rose4"]), seed: 6)
}

// A Sunset Lake that's been filled with care.
pub fn full_game(firings: Size = 0) -> Game {
  var game = Game(:lake, 3)
  players.fill_carefully(edit game)
  for _ in 0..firings { expect game.fire() }
  game
}

// A sale of the rose row, at whatever price a test needs.
pub fn sale_for(dollars: Int, supplies_used: Size = 0) -> Sale {
  var game = rose_row()
  expect game.fire()
  Sale { ..game.sale(), dollars, supplies_used }
}

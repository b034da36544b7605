// Playing by keyboard.
import widgets/shortcuts { Command }
import ./bench
import ./hand
import ./moves
import ./numbers
import ./rules/game { Pick }
import ./rules/grid { Side, Square }
import ./rules/orders
import ./rules/panel { Scoop, max_expansion }

pub type Shortcut = tray(Size) | stain | flux | put_down | fire | undo | numbers

pub const commands: List<Command<Shortcut>> = [
  Command { id: :tray(0), label: "Next scoop on the left tray", keys: "1" },
  Command { id: :tray(1), label: "Next scoop on the middle tray", keys: "2" },
  Command { id: :tray(2), label: "Next scoop on the right tray", keys: "3" },
  Command { id: :stain, label: "Stain it the next color", keys: "s" },
  Command { id: :flux, label: "Flux it to the next number", keys: "x" },
  Command { id: :put_down, label: "Put the scoop down", keys: "escape" },
  Command { id: :fire, label: "Fire the kiln", keys: "f" },
  Command { id: :undo, label: "Undo", keys: "mod+z" },
  Command { id: :numbers, label: "Show or hide the numbers", keys: "n" },
]

// The one square that Tab stops at.
pub var cursor: Square = 0

var listener = shortcuts.Listener()

fn shortcut_for(event: KeyEvent) -> Shortcut? { @listener.press(event, commands) }

pub fn press(event: KeyEvent) {
  shortcut = shortcut_for(event) else return
  match shortcut {
    :tray(tray) => pick_next(tray)
    :stain => stain_next()
    :flux => flux_next()
    :put_down => hand.put_down()
    // A key that's held down mustn't use up the firings.
    :fire => if not event.repeat { moves.fire() }
    :undo => moves.take_back()
    :numbers => numbers.toggle()
  }
}

fn pick_next(tray: Size) {
  count = bench.shown.trays.get(tray)?.size else 0
  if count == 0 { return }
  position = if hand.pick is some(held) and held.tray == tray {
    (held.position + 1) % count
  } else {
    0
  }

  hand.pick_up(Pick { tray, position })
  focus_board()
}

fn stain_next() {
  scoop = hand.scoop else return
  pigments = orders.pigments(bench.shown.order)
  next = pigments.find(scoop.pigment).map(at => (at + 1) % pigments.size) else 0
  hand.treat(Scoop { ..scoop, pigment: pigments[next] })
}

fn flux_next() {
  scoop = hand.scoop else return
  hand.treat(Scoop { ..scoop, expansion: scoop.expansion % max_expansion + 1 })
}

pub fn focus_board() { Window.focus("square-{@cursor}") }

pub fn arrive_at(square: Square) {
  @cursor = square
  hand.aim_at(square)
}

table side_for(key: Str) -> Side? {
  "ArrowUp"    => :top
  "ArrowRight" => :right
  "ArrowDown"  => :bottom
  "ArrowLeft"  => :left
  else         => none
}

pub fn press_on_board(event: KeyEvent) {
  side = side_for(event.key) else return
  event.prevent_default()
  @cursor = grid.neighbor(@cursor, side) else return
  focus_board()
}

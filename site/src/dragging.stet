// Dragging a scoop from its tray to the panel.
import page
import ./hand
import ./moves
import ./rules/game { Pick }
import ./rules/grid { Square }
import ./rules/shapes { Point }

// A press that moves fewer pixels than this is a click.
const slack = 6.0

data Press { pick: Pick, pointer: Int, start: Point }

var press: Press? = none

// Where in the window the dragged scoop is.
pub var position: Point? = none

// Browsers send a click after a drag, and this tells that from a real one.
pub var has_moved = false

pub fn begin(pick: Pick, event: PointerEvent) {
  if event.button != 0 { return }
  cancel()
  @press = Press { pick, pointer: event.id, start: (event.client_x, event.client_y) }
  @has_moved = false
}

pub fn follow(event: PointerEvent) {
  if @press is some(press) and press.pointer == event.id {
    (x, y) = (event.client_x, event.client_y)
    if not @has_moved {
      if (x - press.start.0).hypot(y - press.start.1) < slack { return }
      hand.pick_up(press.pick)
      @has_moved = true
    }

    @position = (x, y)
    hand.aim_at(square_under(x, y))
  }
}

pub fn drop(event: PointerEvent) {
  if @press?.pointer != event.id { return }
  if @has_moved and square_under(event.client_x, event.client_y) is some(square) {
    moves.lay(square)
  }

  cancel()
}

pub fn cancel() {
  if @position is not none { hand.aim_at(none) }
  @press = none
  @position = none
}

fn square_under(x: F64, y: F64) -> Square? {
  board = try page.rect("#board")
  column = try ((x - board.x) / board.width * F64(grid.columns)).floor().to_int()
  row = try ((y - board.y) / board.height * F64(grid.rows)).floor().to_int()
  if 0 <= column < grid.columns and 0 <= row < grid.rows {
    row * grid.columns + column
  } else {
    none
  }
}

// The button that starts a panel over, once the player has agreed.
import icons { Icon }
import ../bench
import ../keys
import ./questions

pub view StartOver() {
  live asker = questions.asker(on.done: return_to_board())

  <button class="small" disabled={not bench.can_start_over} on.click={@asker.ask(:start_over)}>
    <Icon name={icons.eraser}/>"Start over"
  </button>
}

fn return_to_board() {
  keys.focus_board()
  Window.scroll_into_view("board")
}

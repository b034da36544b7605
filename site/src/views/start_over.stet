// The button that starts a panel over, once the player has agreed.
import icons { Icon }
import ../keys
import ../studio
import ./questions

pub view StartOver() {
  action ask() {
    skip if running

    game = copy studio.current
    if await questions.confirm_starting_over(game) {
      studio.start_over(game.seed)
      keys.focus_board()
    }
  }

  <button class="small" disabled={not studio.can_start_over} on.click={ask()}>
    <Icon name={icons.eraser}/>"Start over"
  </button>
}

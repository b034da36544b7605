// The button that starts a panel over, once the player has agreed.
import icons { Icon }
import ../bench
import ../keys
import ../moves
import ../rules/game { PanelId }
import ./questions

pub view StartOver() {
  // The panel that the question is about.
  var asked_about: PanelId? = none
  live is_asking = @asked_about == bench.shown.id() and bench.can_start_over
  live bill = bench.shown.supply_bill()

  // Another tab can play on meanwhile. The question goes with its panel, and is put afresh if the
  // sum in it changes.
  task ask {
    restart on @is_asking, @bill

    game = copy bench.shown
    if @is_asking and await questions.confirm_starting_over(game) {
      moves.start_over(game.id())
      keys.focus_board()
      Window.scroll_into_view("board")
    }

    @asked_about = none
  }

  <button
    class="small"
    disabled={not bench.can_start_over}
    on.click={@asked_about = bench.shown.id()}
  >
    <Icon name={icons.eraser}/>"Start over"
  </button>
}

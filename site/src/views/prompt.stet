// The line under the panel that says what to do next, and the tools beside it.
import icons { Icon }
import ../bench
import ../gallery
import ../hand
import ../history
import ../moves
import ../numbers
import ../playback
import ../rules/game { Game }
import ../rules/panel { Scoop, max_firings }

pub view Prompt() {
  <div class="prompt">
    <p id="prompt" role="status">
      if playback.is_playing {
        "Firing. A seam cracks if its die rolls below the difference."
      } else if bench.shown.is_sold and gallery.has_failed {
        "Sold! This browser can't store your gallery just now, so save the picture."
      } else {
        {advice(bench.shown, hand.scoop, hand.is_final)}
      }
    </p>
    if playback.is_playing {
      <button class="ghost small" on.click={playback.skip_to_end()}>"Skip"</button>
    } else {
      <Tools/>
    }
  </div>
}

view Tools() {
  <button
    class="ghost small"
    aria-label="Undo"
    disabled={not history.can_undo}
    on.click={moves.take_back()}
  >
    <Icon name={icons.undo_2}/>
    <span>"Undo"</span>
  </button>
  <button
    class="ghost small"
    aria-label="Show numbers"
    aria-pressed={numbers.are_shown}
    on.click={numbers.toggle()}
  >
    <Icon name={icons.hash}/>
    <span>"Show numbers"</span>
  </button>
}

fn advice(game: Game, held: Scoop?, is_final: Bool) -> Text {
  if held is some(scoop) {
    if game.panel.is_full() {
      return "Cover any square with {scoop.name()}. Its polish starts over, and its cracks stay."
    }

    if is_final {
      return "Lay {scoop.name()} on a bare square. It brings new trays, so it can't be taken back."
    }

    return "Lay {scoop.name()} on a bare square. The closer the numbers, the safer the seam."
  }

  if game.is_sold {
    return "Sold! A picture of this panel now hangs in your gallery."
  }

  if game.firings == max_firings { return "That was the kiln's last firing. It's time to sell." }
  if game.open_tray is not none { return "Pick the next scoop from your tray." }
  if game.is_last_firing_waiting() {
    choice = if game.can_sell() { "Sell now, or fill every square." } else { "Pick a scoop." }
    return "The last firing waits for a full panel. {choice}"
  }

  if not game.panel.is_full() {
    return "Pick a scoop from a tray. You'll have to lay all four from that tray."
  }

  if game.can_sell() {
    return "Sell now, or risk one more firing. You may touch up one square first."
  }

  "The panel is ready for the kiln."
}

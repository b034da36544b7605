// The line under the panel that says what to do next, and the tools beside it.
import icons { Icon }
import ../rules/game { Game }
import ../rules/panel { Scoop }
import ../studio

pub view Prompt() {
  <div class="prompt">
    <p id="prompt" role="status">{advice(studio.current, studio.held_scoop)}</p>
    <button class="ghost small" disabled={not studio.can_undo} on.click={studio.take_back()}>
      <Icon name={icons.undo_2}/>
      "Undo"
    </button>
  </div>
}

fn advice(game: Game, held: Scoop?) -> Text {
  if held is some(scoop) {
    return "Lay {scoop.name()} on a bare square. Close numbers make safe seams."
  }

  if game.panel.is_full() { return "The panel is ready for the kiln." }
  "Pick a scoop from a tray. You'll have to lay all four from that tray."
}

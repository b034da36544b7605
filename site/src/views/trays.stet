// The trays of scoops that are on offer.
import ../bench
import ../hand
import ../rules/game { Pick, tray_count }
import ../rules/panel { Scoop }
import ../dragging
import ../keys
import ./scoop_heap { ScoopHeap }

pub view Trays() {
  <div class="trays">
    // An empty tray keeps its place, so that nothing under it moves.
    for tray in 0..tray_count {
      scoops = bench.shown.trays.get(tray) else []
      <div
        class="tray"
        class.taken={scoops.is_empty()}
        class.chosen={hand.pick?.tray == tray}
        role="group"
        aria-label="Tray {tray + 1}"
      >
        for position, scoop in scoops key position {
          <ScoopButton dealt={scoop} pick={Pick { tray, position }}/>
        }
      </div>
    }
  </div>
}

// Over a square that can take it, the board shows the scoop instead.
pub view DraggedScoop() {
  (x, y) = dragging.position else return
  scoop = hand.scoop else return

  if hand.aimed_at is some(square) and hand.can_lay_on(square) { return }

  <div class="dragged" aria-hidden="true" style.left="{x}px" style.top="{y}px">
    <ScoopHeap scoop={scoop}/>
  </div>
}

// The empty on.pointermove makes the button hold on to the pointer. The page hears the moves and
// the drop, so that a drag ends even if its button has gone.
view ScoopButton(dealt: Scoop, pick: Pick) {
  live scoop = if hand.pick == pick and hand.scoop is some(held) { held } else { dealt }

  <button
    id="scoop-{pick.tray}-{pick.position}"
    class="plain scoop"
    aria-label={@scoop.name()}
    aria-pressed={hand.pick == pick}
    on.pointerdown={dragging.begin(pick, event)}
    on.pointermove={}
    on.click={
      // A click that came from the keyboard has no count.
      is_from_keyboard = event.click_count == 0
      if is_from_keyboard or not dragging.has_moved { hand.pick_up(pick) }
      if is_from_keyboard { keys.focus_board() }
    }
  >
    <ScoopHeap scoop={@scoop}/>
    {@scoop.pigment.name}
  </button>
}

// The trays of scoops that are on offer.
import ../rules/game { Pick, tray_count }
import ../rules/panel { Scoop }
import ../keys
import ../studio
import ./scoop_heap { ScoopHeap }

pub view Trays() {
  <div class="trays">
    // An empty tray keeps its place, so that nothing under it moves.
    for tray in 0..tray_count {
      scoops = studio.current.trays.get(tray) else []
      <div
        class="tray"
        class.taken={scoops.is_empty()}
        class.chosen={studio.held?.tray == tray}
        role="group"
        aria-label="Tray {tray + 1}"
      >
        for position, scoop in scoops key position {
          <ScoopButton scoop={scoop} pick={Pick { tray, position }}/>
        }
      </div>
    }
  </div>
}

view ScoopButton(scoop: Scoop, pick: Pick) {
  <button
    id="scoop-{pick.tray}-{pick.position}"
    class="plain scoop"
    aria-label={scoop.name()}
    aria-pressed={studio.held == pick}
    on.click={
      studio.pick_up(pick)

      // A click that came from the keyboard has no count.
      if event.click_count == 0 { keys.focus_board() }
    }
  >
    <ScoopHeap scoop={scoop}/>
    {scoop.pigment.name}
  </button>
}

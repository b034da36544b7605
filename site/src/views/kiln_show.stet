// What lies over the board during a firing.
import browser
import ../paint/heat
import ../paint/pen { fresh_pen }
import ../playback
import ../rules/game { Game }
import ../rules/kiln { Trial }
import ../rules/shapes
import ./on_seam { OnSeam }
import ./painting { Painting }

pub view KilnShow(after: Game) {
  <div class="show" class.cooling={playback.is_cooling} aria-hidden="true">
    <div class="result">
      <Painting panel={after.panel} order={after.order} label="The fired panel"/>
    </div>
    <div class="hot">
      <canvas id="heat" width="900" height="600" on.mount={await glow(element)}></canvas>
      for at, trial in playback.trials {
        <OnSeam seam={trial.seam}>
          <Die trial={trial} has_landed={at < playback.dice_landed}/>
        </OnSeam>
      }
    </div>
  </div>
}

view Die(trial: Trial, has_landed: Bool) {
  if not has_landed {
    <span class="die tumbling" style.animation-delay="{trial.seam * -170}ms"></span>
  } else if trial.has_cracked {
    <span class="die cracked">"{trial.roll}"</span>
    <span class="reason">"below {trial.difference}"</span>
  } else {
    <span class="die held">"{trial.roll}"</span>
  }
}

fn glow(canvas: HTMLCanvasElement) {
  is_still = Window.matches_media("(prefers-reduced-motion: reduce)")
  loop {
    now = await Window.next_frame()
    pen = fresh_pen(canvas, shapes.width) else return
    heat.paint(pen, if is_still { 0.0 } else { now / 1000.0 }, playback.new_cracks)
  }
}

import browser
import ./paint/pen { fresh_pen }
import ./paint/picture
import ./rules/shapes

fn paint(canvas: HTMLCanvasElement) {
  pen = fresh_pen(canvas, shapes.width) else return
  picture.paint(pen, picture.ideal_panel(:lake), :lake)
}

view Page() {
  <main class="flow">
    <h1>"One More Firing"</h1>
    <canvas
      width="600"
      height="400"
      role="img"
      aria-label="Sunset Lake"
      on.mount={paint(element)}
    ></canvas>
  </main>
}

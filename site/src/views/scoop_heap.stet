import browser
import ../paint/grains
import ../paint/pen { fresh_pen, keep_painted }
import ../rules/color { Pigment }
import ../rules/panel { Scoop }
import ../rules/shapes { square_size }

// A heap of grains, with its expansion number on top.
pub view ScoopHeap(scoop: Scoop) {
  <span class="heap"><Heap pigment={scoop.pigment}/><b>"{scoop.expansion}"</b></span>
}

pub view Heap(pigment: Pigment) {
  <canvas
    key={pigment.name}
    width="160"
    height="160"
    aria-hidden="true"
    on.mount={keep_painted(element, () => paint(element, pigment))}
  ></canvas>
}

fn paint(canvas: HTMLCanvasElement, pigment: Pigment) {
  if fresh_pen(canvas, square_size) is some(pen) { grains.heap(pen, pigment.color) }
}

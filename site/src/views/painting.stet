// A canvas that shows a panel, and stays sharp at whatever size it's given.
import browser
import ../paint/pen { fresh_pen }
import ../paint/picture
import ../rules/grid
import ../rules/orders { Order }
import ../rules/panel { Panel }
import ../rules/shapes

pub view Painting(panel: Panel, order: Order, label: Str) {
  var surface: HTMLCanvasElement? = none
  var pixels_across = 0
  var painted: (Panel, Order)? = none
  var times_wiped = 0

  fn watch(canvas: HTMLCanvasElement) {
    @surface = canvas
    @pixels_across = device_width(canvas)
    ResizeObserver(_ => @pixels_across = device_width(canvas)).observe(canvas)

    // A graphics reset wipes the canvas, and its pen forgets its scale.
    canvas.on_contextrestored(_ => {
      @painted = none
      @times_wiped += 1
    })
  }

  task repaint {
    restart on panel, order, @pixels_across, @times_wiped

    canvas = @surface else return
    if @pixels_across == 0 { return }
    if not try_shortcut(canvas) {
      canvas.width = @pixels_across
      canvas.height = @pixels_across * grid.rows / grid.columns
      picture.paint(fresh_pen(canvas, shapes.width) else return, panel, order)
    }

    @painted = (panel, order)
  }

  fn try_shortcut(canvas: HTMLCanvasElement) -> Bool {
    (old_panel, old_order) = @painted else return false
    pen = canvas.get_context("2d") else return false
    old_order == order
      and canvas.width == @pixels_across
      and picture.add_loose_glass(pen, old_panel, panel)
  }

  <canvas
    class="painting"
    style.aspect-ratio="3 / 2"
    role="img"
    aria-label={label}
    on.mount={watch(element)}
  ></canvas>
}

fn device_width(canvas: HTMLCanvasElement) -> Int {
  (F64(canvas.client_width) * window.device_pixel_ratio).to_int_clamped(0, 2400)
}

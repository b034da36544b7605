// The panel on its kiln shelf, with a button over each square and a mark on each strained seam.
import browser
import ../bench
import ../hand
import ../keys
import ../moves
import ../numbers
import ../paint/highlight
import ../paint/pen { fresh_pen, keep_painted }
import ../playback
import ../rules/grid { Seam, Square, seam_count, square_count }
import ../rules/kiln
import ../rules/orders
import ../rules/shapes
import ./kiln_show { KilnShow }
import ./on_seam { OnSeam }
import ./painting { Painting }
import ./scoop_heap { ScoopHeap }

pub view Board() {
  <div class="shelf">
    <div id="board" class.unmarked={not numbers.are_shown}>
      <Painting panel={bench.shown.panel} order={bench.shown.order} label="Your panel"/>
      if bench.shown.can_sell() {
        <PricedPiece key={(bench.shown.order, bench.shown.panel)}/>
      }
      <div
        class="squares"
        role="group"
        aria-label="Squares"
        on.pointerleave={hand.aim_at(none)}
        on.keydown={keys.press_on_board(event)}
      >
        for square in 0..square_count { <SquareButton square={square}/> }
      </div>
      for seam in 0..seam_count { <RiskMark seam={seam}/> }
      if bench.shown.is_sold { <p class="tag">"Sold"</p> }
      if playback.firing is some(firing) { <KilnShow after={firing.after}/> }
    </div>
  </div>
}

view PricedPiece() {
  fn paint(canvas: HTMLCanvasElement) {
    pen = fresh_pen(canvas, shapes.width) else return
    highlight.piece(pen, bench.shown.panel, bench.shown.offer().piece)
  }

  <canvas
    id="priced"
    class="overlay"
    width="1200"
    height="800"
    aria-hidden="true"
    on.mount={keep_painted(element, () => paint(element))}
  ></canvas>
}

view SquareButton(square: Square) {
  live order = bench.shown.order
  live wanted = @order.target().best_pigment(square, orders.stock(@order))
  live laid = bench.shown.panel.squares[square]?.scoop
  live contents = @laid.map(scoop => scoop.name()) else "bare, wants {@wanted.name}"
  live is_previewed = hand.aimed_at == square and hand.can_lay_on(square)

  <button
    id="square-{square}"
    class="plain square"
    class.open={hand.can_lay_on(square)}
    class.suits={@laid is none and hand.scoop?.pigment == @wanted}
    class.previewed={@is_previewed}
    aria-label="{grid.name(square)}: {@contents}"
    tabindex={if keys.cursor == square { 0 } else { -1 }}
    on.pointerenter={if not event.touch { hand.aim_at(square) }}
    on.focus={keys.arrive_at(square)}
    on.blur={if hand.aimed_at == square { hand.aim_at(none) }}
    on.click={moves.lay(square)}
  >
    if @is_previewed and hand.scoop is some(scoop) {
      <ScoopHeap scoop={scoop}/>
    } else if @laid is some(scoop) {
      <span class="expansion">"{scoop.expansion}"</span>
    } else {
      <span class="wanted">{@wanted.name}</span>
    }
  </button>
}

view RiskMark(seam: Seam) {
  live risk = kiln.risk(hand.preview, seam)

  if @risk > 0 {
    <OnSeam seam={seam}>
      <span class="risk" class.worrying={@risk == 20} class.grave={@risk > 20}>"{@risk}%"</span>
    </OnSeam>
  }
}

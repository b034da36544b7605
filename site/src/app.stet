// One More Firing, a game of melting glass into landscapes.
import icons { Icon }
import widgets/dialog
import ./dragging
import ./keys
import ./ledger
import ./views/help { Help }
import ./views/order_book { OrderBook }
import ./studio
import ./views/gallery { Gallery }
import ./views/sold_card { SoldCard }
import ./views/board { Board }
import ./views/kiln_card { KilnCard }
import ./views/order_card { OrderCard }
import ./views/prompt { Prompt }
import ./views/trays { DraggedScoop, Trays }

type PopupName = order_book | gallery | help

var popup: PopupName? = none

view Page() {
  <div
    class="dark studio"
    on.keydown={keys.press(event)}
    on.pointermove={dragging.follow(event)}
    on.pointerup={dragging.drop(event)}
    on.pointercancel={dragging.cancel()}
  >
    <header>
      <h1>"One More Firing"</h1>
      <p class="tagline">"Melt glass into a landscape, and sell it before it cracks."</p>
      <nav>
        <p id="earned">"${ledger.earned.with_commas()} earned"</p>
        <button class="ghost" aria-label="Orders" on.click={@popup = :order_book}>
          <Icon name={icons.scroll_text}/><span>"Orders"</span>
        </button>
        <button class="ghost" aria-label="Gallery" on.click={@popup = :gallery}>
          <Icon name={icons.images}/><span>"Gallery"</span>
        </button>
        <button class="ghost" aria-label="How to play" on.click={@popup = :help}>
          <Icon name={icons.book_open}/><span>"How to play"</span>
        </button>
      </nav>
    </header>
    <main>
      <div class="bench"><Board/><Prompt/><Trays/></div>
      <aside>
        <OrderCard/>
        if studio.current.is_sold { <SoldCard/> } else { <KilnCard/> }
      </aside>
    </main>
    <DraggedScoop/>
    if @popup is some(name) {
      match name {
        :order_book => <OrderBook on.close={@popup = none}/>
        :gallery => <Gallery on.close={@popup = none}/>
        :help => <Help on.close={@popup = none}/>
      }
    }
    <dialog.ConfirmDialog/>
  </div>
}

// All the orders, with the best price that each has fetched.
import ../bench
import ../gallery
import ../moves
import ../paint/picture
import ../rules/orders { Order }
import ../rules/price { star_prices }
import ./painting { Painting }
import ./popup { Popup }
import ./questions
import ./stars { Stars }

pub view OrderBook(on.close) {
  live asker = questions.asker(on.done: on.close())

  fn take_order(order: Order) {
    if bench.at_stake is not none {
      @asker.ask(:scrap_for(order))
    } else if moves.start(order) {
      on.close()
    }
  }

  <Popup
    title="The order book"
    subtitle="A sale earns a star at ${star_prices[0]}, two at ${star_prices[1]} and three at ${star_prices[2]}."
    on.close={on.close()}
  >
    <ul class="wall">
      for order in Order.all { <Listing order={order} on.choose={take_order(order)}/> }
    </ul>
  </Popup>
}

view Listing(order: Order, on.choose) {
  live best = gallery.best_price(order)

  <li>
    <div class="frame">
      <Painting panel={picture.ideal_panel(order)} order={order} label={order.title}/>
    </div>
    <div class="caption">
      <div>
        <h3>"{order.title} " <small><Stars dollars={@best else 0}/></small></h3>
        <p class="best muted">
          if @best is some(dollars) { "Your best: ${dollars}" } else { "Not made yet" }
        </p>
      </div>
      <button class="small" aria-label="Start {order.title}" on.click={on.choose()}>"Start"</button>
    </div>
  </li>
}

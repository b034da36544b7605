// All the orders, with the best price that each has fetched.
import ../bench
import ../gallery
import ../moves
import ../rules/game { PanelId }
import ../paint/picture
import ../rules/orders { Order }
import ../rules/price { star_prices }
import ./painting { Painting }
import ./popup { Popup }
import ./questions
import ./stars { Stars }

pub view OrderBook(on.close) {
  // The order that's been chosen, and the panel that the question is about.
  var chosen: (Order, PanelId)? = none
  live is_asking = @chosen is some((_, id)) and bench.at_stake == id
  live bill = bench.shown.supply_bill()

  fn take_order(order: Order) {
    if bench.at_stake is some(id) {
      @chosen = (order, id)
    } else if moves.start(order) {
      on.close()
    }
  }

  // Another tab can play on meanwhile. The question goes with its panel, and is put afresh if the
  // sum in it changes.
  task ask {
    restart on @is_asking, @bill

    (order, _) = copy @chosen else return
    game = copy bench.shown
    if @is_asking and await questions.confirm_scrapping(game) {
      if moves.start(order, scrapping: game.id()) { await on.close() }
    }

    @chosen = none
  }

  <Popup
    title="The order book"
    subtitle="A sale earns a star at ${star_prices[0]}, two at ${star_prices[1]} and three at ${star_prices[2]}."
    on.close={on.close()}
  >
    <ul class="wall">
      for order in Order.all { <Listing order={order} on.choose={take_order(order)}/> }
    </ul>
  </Popup>
}

view Listing(order: Order, on.choose) {
  live best = gallery.best_price(order)

  <li>
    <div class="frame">
      <Painting panel={picture.ideal_panel(order)} order={order} label={order.title}/>
    </div>
    <div class="caption">
      <div>
        <h3>"{order.title} " <small><Stars dollars={@best else 0}/></small></h3>
        <p class="best muted">
          if @best is some(dollars) { "Your best: ${dollars}" } else { "Not made yet" }
        </p>
      </div>
      <button class="small" aria-label="Start {order.title}" on.click={on.choose()}>"Start"</button>
    </div>
  </li>
}

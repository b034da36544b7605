// What the buyer has asked for.
import ../bench
import ../paint/picture
import ../rules/orders
import ./painting { Painting }
import ./start_over { StartOver }

pub view OrderCard() {
  live order = bench.shown.order

  <section class="slab" id="order" aria-label="The order">
    <div class="heading">
      <p class="eyebrow">"For {@order.buyer}"</p>
      <h2>{@order.title}</h2>
      <StartOver/>
    </div>
    <div class="frame">
      <Painting
        panel={picture.ideal_panel(@order)}
        order={@order}
        label="The landscape that's wanted"
      />
    </div>
    <q>{orders.request(@order)}</q>
  </section>
}

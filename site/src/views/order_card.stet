// What the buyer has asked for.
import ../paint/picture
import ../rules/orders
import ../studio
import ./painting { Painting }

pub view OrderCard() {
  live order = studio.current.order

  <section class="slab" id="order" aria-label="The order">
    <hgroup>
      <p class="eyebrow">"For {@order.buyer}"</p>
      <h2>{@order.title}</h2>
    </hgroup>
    <div class="frame">
      <Painting
        panel={picture.ideal_panel(@order)}
        order={@order}
        label="The landscape that's wanted"
      />
    </div>
    <q>{orders.request(@order)}</q>
  </section>
}

// What the buyer paid and said.
import icons { Icon }
import ../bench
import ../moves
import ../paint/keepsake
import ../rules/price
import ./stars { Stars }

table remark(stars: Size) -> Str {
  0    => "Well. It will look better from across the room."
  1    => "Yes, I know that place. It can go in the kitchen window."
  2    => "Oh, that's lovely. Hold it up to the light again."
  else => "It's better than the real thing. I shall be showing everyone."
}

pub view SoldCard() {
  live sale = bench.shown.sale()

  <section class="slab kiln" aria-label="The sale">
    <div class="price">
      <div>
        <p class="eyebrow">"Sold for"</p>
        <p id="paid" class="figure">"${@sale.dollars}"</p>
      </div>
      <Stars dollars={@sale.dollars}/>
    </div>
    if @sale.supplies_used > 0 {
      <p id="outcome">
        <span>"Supplies " <b>"${@sale.supply_bill().with_commas()}"</b></span>
        <span class.loss={@sale.profit() < 0}>
          if @sale.profit() < 0 { "Loss " } else { "Profit " }
          <b>"${@sale.profit().abs().with_commas()}"</b>
        </span>
      </p>
    }
    <q id="remark">{remark(price.stars(@sale.dollars))}</q>
    <div class="choices">
      <button on.click={await keepsake.download(@sale)}>
        <Icon name={icons.download}/>"Save picture"
      </button>
      <button class="primary" autofocus on.click={moves.start(@sale.order.next())}>
        "Next order"
      </button>
    </div>
  </section>
}

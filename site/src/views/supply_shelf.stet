// The stains and fluxes for the scoop that's held, and what they cost.
import ../bench
import ../hand
import ../keys
import ../rules/orders
import ../rules/panel { Scoop, max_expansion }
import ../rules/supplies
import ./scoop_heap { Heap }

pub view SupplyShelf() {
  live next_price = supplies.next_price(bench.shown.supplies_used + hand.supplies_chosen)

  <section class="supplies" aria-label="Supplies">
    <p role="status">
      <b id="next-price">"Next supply: ${@next_price}"</b>
      <span id="charge">{charge()}</span>
      if shortage(@next_price) is some(reason) { <span id="shortage">{reason}</span> }
    </p>
    <div class="stains" role="group" aria-label="Stain">
      <h3 class="eyebrow">"Stain"</h3>
      for pigment in orders.pigments(bench.shown.order) {
        <Choice
          label="Stain {pigment.name}"
          treated={hand.scoop.map(scoop => Scoop { ..scoop, pigment })}
        >
          <span class="glass"><Heap pigment={pigment}/></span>
          {pigment.name}
        </Choice>
      }
    </div>
    <div class="fluxes" role="group" aria-label="Flux">
      <h3 class="eyebrow">"Flux"</h3>
      for expansion in 1..=max_expansion {
        <Choice
          label="Flux {expansion}"
          treated={hand.scoop.map(scoop => Scoop { ..scoop, expansion })}
        >
          <span class="digit">"{expansion}"</span>
        </Choice>
      }
    </div>
  </section>
}

// `treated` is what this choice would make of the held scoop, if there is one.
view Choice(label: Str, treated: Scoop?, children: view()) {
  <button
    class="plain choice"
    aria-label={label}
    aria-pressed={treated is not none and treated == hand.scoop}
    disabled={not (treated is some(scoop) and hand.can_treat(scoop))}
    on.click={
      if treated is some(scoop) { hand.treat(scoop) }

      // A click that came from the keyboard has no count.
      if event.click_count == 0 { keys.focus_board() }
    }
  >
    children()
  </button>
}

fn charge() -> Text {
  if hand.scoop is none { return "Pick up a scoop to treat it." }
  if hand.supplies_chosen == 0 { return "Laying it untreated is free." }
  "Laying it will cost ${hand.cost}."
}

// Why no more can be chosen, if the reason is money.
fn shortage(next_price: Int) -> Text? {
  if bench.owed > 0 {
    return "You owe ${bench.owed} for supplies, out of your next sales."
  }

  (purse, cost) = (bench.to_spend, hand.cost)
  if hand.supplies_chosen == 2 or cost + next_price <= purse { return none }
  if cost > 0 {
    return "You can't afford another with the ${purse - cost} left."
  }

  "You can't afford one with ${purse}. Sell a panel to earn more."
}

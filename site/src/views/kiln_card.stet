// The buyer's offer, the firings so far, and the choice of what to do next.
import icons { Icon }
import ../bench
import ../moves
import ../playback
import ../rules/forecast { Danger }
import ../rules/game { Game }
import ../rules/grid { square_count }
import ../rules/kiln { Trial }
import ../rules/panel { max_firings }
import ../rules/price
import ./stars { Stars }

pub view KilnCard() {
  live game = bench.shown

  <section class="slab kiln" aria-label="The kiln">
    <div class="offer" aria-live="polite">
      if @game.can_sell() { <Offer game={@game}/> } else { <NoOffer game={@game}/> }
    </div>
    <Firings offers={@game.offers}/>
    <Outlook game={@game}/>
    <div class="choices">
      <button
        id="fire"
        class.primary={@game.panel.is_full() and @game.can_fire()}
        disabled={not @game.can_fire()}
        aria-disabled={playback.is_playing}
        on.click={moves.fire()}
      >
        <Icon name={icons.flame}/>
        if @game.firings == 0 { "Fire the kiln" } else { "One more firing" }
      </button>
      if @game.firings > 0 {
        <button
          class.primary={@game.firings == max_firings}
          disabled={playback.is_playing or not @game.can_sell()}
          on.click={moves.sell()}
        >
          "Sell"
        </button>
      }
    </div>
    if @game.firings > 0 { <DiceLog trials={@game.last_trials}/> }
  </section>
}

view Offer(game: Game) {
  live offer = game.offer()
  live likeness = price.mean_likeness(game.panel, game.order.target(), @offer.piece)

  <div>
    <p class="eyebrow">"Offer " <Stars dollars={@offer.dollars}/></p>
    <p id="offer" class="figure">"${@offer.dollars}"</p>
  </div>
  <dl>
    <dt>"Largest piece"</dt>
    <dd id="piece">"{@offer.piece.size} of {square_count}"</dd>
    <dt>"Its likeness"</dt>
    <dd id="likeness">"{@likeness}%"</dd>
  </dl>
}

view NoOffer(game: Game) {
  <div>
    <p class="eyebrow">"Squares laid"</p>
    <p id="laid" class="figure">
      "{square_count - game.panel.bare_count()}"<small>" of {square_count}"</small>
    </p>
  </div>
  <p class="note">"The buyer makes an offer after each firing."</p>
}

view Firings(offers: [Int]) {
  <ol class="firings" aria-label="The offer after each firing">
    for at in 0..max_firings {
      if offers.get(at) is some(dollars) {
        <li class="done" class.fell={at > 0 and dollars < offers[at - 1]}>"${dollars}"</li>
      } else {
        <li aria-label="Not fired yet"><Icon name={icons.flame}/></li>
      }
    }
  </ol>
}

view Outlook(game: Game) {
  if game.is_last_firing_waiting() {
    <p class="waiting">"The last firing waits for a full panel."</p>
  } else if game.can_fire() and game.offers.last() is some(dollars_now) {
    outlook = forecast.next_firing(game.panel, game.order.target(), dollars_now)
    <dl id="outlook">
      <dt>"Next offer, if every seam holds"</dt>
      <dd>"${outlook.dollars_if_all_hold}"</dd>
      if outlook.danger is some(danger) {
        <dt>"Risk of falling below ${dollars_now}"</dt>
        <dd class.grave={danger is :about(30..=100)}>{describe(danger)}</dd>
      }
    </dl>
  }
}

fn describe(danger: Danger) -> Text {
  match danger {
    :impossible => "none"
    :slight => "slight"
    :about(percent) => "about {percent}%"
  }
}

view DiceLog(trials: [Trial]) {
  live cracked = trials.count(trial => trial.has_cracked)

  if trials.is_empty() {
    <p class="log">"No seam needed a roll in the last firing."</p>
  } else {
    <details class="log">
      <summary>
        "Last firing: {trials.size.with_noun("die", "dice")}, {@cracked.with_noun("crack", "cracks")}"
      </summary>
      <ul>
        for trial in trials.sorted_by(trial => not trial.has_cracked) {
          <li class.cracked={trial.has_cracked}>
            "{grid.seam_name(trial.seam)}: difference {trial.difference}, rolled {trial.roll}, "
            if trial.has_cracked { "cracked" } else { "held" }
          </li>
        }
      </ul>
    </details>
  }
}

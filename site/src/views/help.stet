// How to play.
import widgets/shortcuts
import ../keys
import ../rules/panel { max_expansion, max_firings }
import ../rules/price
import ../rules/supplies { next_price }
import ./popup { Popup }

pub view Help(on.close) {
  later_worths = List.filled_by(max_firings - 1, at => "${price.polish(at + 2)}").join(", ")

  <Popup
    title="How to play"
    subtitle="Make something pretty, and know when to stop."
    on.close={on.close()}
  >
    <div class="steps">
      <section>
        <h3>"1. Draft"</h3>
        <p>
          "Choose one of three trays, and lay all four of its scoops. Each has a color, and an expansion number from 1 to {max_expansion} that says how much it swells in the heat."
        </p>
        <p>
          "Each bare square names the color that it wants most. The right color often has the wrong number, and that's the puzzle."
        </p>
        <p>
          "Undo goes back as far as your choice of tray. A scoop that brings new trays can't be taken back, and neither can a firing."
        </p>
      </section>
      <section>
        <h3>"2. Fire"</h3>
        <p>
          "A die, numbered 0 to 9, tests each seam. "
          <b>"It cracks the seam if it rolls below the difference between the two numbers."</b>
          " So a 2 beside a 5 is a 30% risk in every firing, and matching glass never cracks."
        </p>
        <p>
          "Then colors flow from neighbor to neighbor, toward the landscape. "
          <b>"They never cross a crack."</b>
        </p>
      </section>
      <section>
        <h3>"3. Sell, or fire again"</h3>
        <p>
          <b>"The buyer prices only the largest unbroken piece,"</b>
          " which is edged in gold. You keep a picture of it all."
        </p>
        <p id="worths">
          "A perfect square is worth ${price.polish(1)} after one firing, and more as it gains polish: {later_worths}. One that's half right gets half."
        </p>
        <p id="about-starting-over">
          <b>"Start over,"</b>
          " beside the order's title, clears an unsold panel and brings back its first three trays. The later trays and the dice are new."
        </p>
      </section>
      <section id="about-supplies">
        <h3>"Stain and flux"</h3>
        <p>
          "Your sales buy supplies for the scoop that you're holding. "
          <b>"Stain changes its color, and flux its number."</b>
          " You may use both, and once it's laid, it's ordinary glass."
        </p>
        <p>
          "A panel's first supply costs ${next_price(0)}, its second ${next_price(1)}, its third ${next_price(2)}, and so on. You pay when you lay the scoop. Until then, choosing its own color or number takes that supply off."
        </p>
        <p>
          "Undo refunds what a scoop cost. Scrapping a panel refunds nothing, and neither does starting over."
        </p>
      </section>
      <section>
        <h3>"Good to know"</h3>
        <p>
          "A panel gets {max_firings} firings at most, and the last of them waits for a full panel. You may fire between trays, but a full panel is usually worth the wait."
        </p>
        <p>
          "Once it's full, you may cover one square between firings, to calm a dangerous seam or to bring in a missing color."
        </p>
        <p>
          "Only cracks that go all the way round some glass break it off. One that goes partway costs nothing, and color can flow round its end. A chain of matching numbers holds a panel together."
        </p>
        <p>"On a keyboard, the arrows move over the panel, and Enter lays the scoop."</p>
      </section>
      <section>
        <h3>"Keys"</h3>
        <shortcuts.Sheet commands={keys.commands}/>
      </section>
    </div>
  </Popup>
}

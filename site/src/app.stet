// One More Firing, a game of melting glass into landscapes.
import ./views/board { Board }
import ./views/kiln_card { KilnCard }
import ./views/order_card { OrderCard }
import ./views/prompt { Prompt }
import ./views/trays { Trays }

view Page() {
  <div class="dark studio">
    <header>
      <h1>"One More Firing"</h1>
      <p class="tagline">"Melt glass into a landscape, and sell it before it cracks."</p>
    </header>
    <main>
      <div class="bench"><Board/><Prompt/><Trays/></div>
      <aside><OrderCard/><KilnCard/></aside>
    </main>
  </div>
}

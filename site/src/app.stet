// One More Firing, a game of melting glass into landscapes.
import icons { Icon }
import widgets/dialog
import widgets/toasts
import ./audit
import ./bench
import ./dragging
import ./gallery
import ./keys
import ./moves
import ./rules/game { Game }
import ./rules/purse
import ./save
import ./sound
import ./tabs
import ./views/board { Board }
import ./views/gallery_wall { GalleryWall }
import ./views/help { Help }
import ./views/kiln_card { KilnCard }
import ./views/order_book { OrderBook }
import ./views/order_card { OrderCard }
import ./views/prompt { Prompt }
import ./views/questions
import ./views/sold_card { SoldCard }
import ./views/supply_shelf { SupplyShelf }
import ./views/trays { DraggedScoop, Trays }

// Whatever is pressed, the gallery and the earnings get only what a game's own sale gave, or what
// was read back with a saved game.
claim never uses gallery.recover except [bench.record_missed_sales]

claim before gallery.record(_, sale) {
  (any Game.sell(_) returned sold { sold == sale })
    or (any Game.past_sale(_) returned sold { sold == sale })
}

// No move is saved until the page has looked for another tab's, and found none that it had missed.
claim before moves.move_to(_, _) { tabs.catch_up() returned :was_up_to_date }
claim never uses save.write except [moves.move_to, tabs.catch_up]

// No panel is started over without a yes to the question about that very panel.
claim before Game.started_over(game, _) {
  dialog.confirm returned true
    and (any questions.confirm_starting_over(asked) returned agreed {
      agreed and asked.seed == game.seed
    })
}

// Nor does unsold glass leave the bench in any other way without a yes about that very panel.
claim before purse.after_leaving(_, game) {
  not game.is_under_way()
    or (dialog.confirm returned true
      and ((any questions.confirm_scrapping(asked) returned agreed {
        agreed and asked.seed == game.seed
      })
        or (any questions.confirm_starting_over(asked) returned agreed {
          agreed and asked.seed == game.seed
        })))
}

type PopupName = order_book | gallery | help

var popup: PopupName? = none

// The toast has a button so that it goes with this task, as it must if the sales turn up after all.
task tell_of_lost_sales {
  run while audit.newly_lost > 0
  restart on audit.newly_lost

  _ = await toasts.show_with_button(
    "Earlier sales are gone: this browser lost them from your gallery. Your panel is safe.",
    "OK",
    kind: :warning,
    duration: 0s,
  )
}

view Page() {
  <div
    class="dark studio"
    on.keydown={keys.press(event)}
    on.pointermove={dragging.follow(event)}
    on.pointerup={dragging.drop(event)}
    on.pointercancel={dragging.cancel()}
  >
    <Masthead/>
    <main>
      <div class="bench">
        <Board/>
        <Prompt/>
        if not bench.shown.trays.is_empty() {
          <Trays/>
          <SupplyShelf/>
        }
      </div>
      <aside>
        <OrderCard/>
        if bench.shown.is_sold { <SoldCard/> } else { <KilnCard/> }
      </aside>
    </main>
    <DraggedScoop/>
    if @popup is some(name) {
      match name {
        :order_book => <OrderBook on.close={@popup = none}/>
        :gallery => <GalleryWall on.close={@popup = none}/>
        :help => <Help on.close={@popup = none}/>
      }
    }
    <dialog.ConfirmDialog/>
    <toasts.ToastList/>
  </div>
}

view Masthead() {
  <header>
    <h1>"One More Firing"</h1>
    <p class="tagline">"Melt glass into a landscape, and sell it before it cracks."</p>
    <div class="money">
      <p id="earned">"${gallery.earned.with_commas()} earned"</p>
      <p id="purse">"${bench.to_spend.with_commas()} to spend"</p>
    </div>
    <nav>
      <Opener label="Orders" name={:order_book}><Icon name={icons.scroll_text}/></Opener>
      <Opener label="Gallery" name={:gallery}><Icon name={icons.images}/></Opener>
      <Opener label="How to play" name={:help}><Icon name={icons.book_open}/></Opener>
      <button
        class="ghost"
        aria-label={if sound.is_muted { "Unmute" } else { "Mute" }}
        on.click={sound.toggle()}
      >
        <Icon name={if sound.is_muted { icons.volume_x } else { icons.volume_2 }}/>
      </button>
    </nav>
  </header>
}

view Opener(label: Str, name: PopupName, children: view()) {
  <button class="ghost" aria-label={label} on.click={@popup = name}>
    children()
    <span>{label}</span>
  </button>
}

// The pictures of all the panels that have been sold.
import icons { Icon }
import ../gallery
import ../paint/keepsake
import ../rules/game { Sale }
import ./painting { Painting }
import ./popup { Popup }
import ./stars { Stars }

// Each picture takes a moment to paint, so a large gallery opens a few at a time.
const page_size = 9

pub view GalleryWall(on.close) {
  var limit = page_size
  live sales = gallery.newest_first
  live total =
    "{@sales.size.with_noun("panel", "panels")} sold, for ${gallery.earned.with_commas()}"

  <Popup title="Your gallery" subtitle={@total} on.close={on.close()}>
    if @sales.is_empty() {
      <p class="empty">"Sell a panel, and its picture will hang here, cracks included."</p>
    }
    <ul class="wall">
      for at, sale in @sales[..min(@limit, @sales.size)] key at { <Exhibit sale={sale}/> }
    </ul>
    if @limit < @sales.size {
      <button on.click={@limit += page_size}>"Show older panels"</button>
    }
  </Popup>
}

view Exhibit(sale: Sale) {
  <li>
    <div class="frame">
      <Painting panel={sale.panel} order={sale.order} label="Your {sale.order.title}"/>
    </div>
    <div class="caption">
      <div>
        <h3>"{sale.order.title} " <small><Stars dollars={sale.dollars}/></small></h3>
        <p class="story muted">{keepsake.story(sale)}</p>
      </div>
      <button
        class="ghost icon"
        aria-label="Save this picture"
        on.click={await keepsake.download(sale)}
      >
        <Icon name={icons.download}/>
      </button>
    </div>
  </li>
}

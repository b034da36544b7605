// The game that's on the bench, and the money that there is to play it with.
import ./audit
import ./gallery
import ./playback
import ./rules/game { Game }
import ./rules/purse
import ./save

// The game as it stands, which every move starts from.
pub live game = with_filed_sale(
  if audit.has_all_sales {
    purse.affordable(gallery.profits, audit.past_panels, save.game)
  } else {
    save.game
  }
)

// The game that the views draw. A firing is saved before it's shown, so that a reload can't dodge
// it, and until it has played out this is the game from before. Otherwise the two are the same.
pub live shown = playback.firing?.before else @game

// A sale that's in the gallery stands, even if the game's own save has missed it.
fn with_filed_sale(game: Game) -> Game {
  sale = gallery.sale_of(game.id()) else return game
  if game.is_sold and game.sale() == sale { return game }
  Game.from_sale(sale, game.seed) else game
}

// This doesn't wait for the gallery to load, since the next move will replace the save.
task record_missed_sales {
  restart on save.contents, @game, gallery.profits

  if save.contents is some(contents) { gallery.recover(contents.unfiled_sales) }

  // Earlier versions of the page saved a sold game without its sale.
  if @game.past_sale() is some(sale) { gallery.record(@game.id(), sale) }
}

// The panel that starting another order would throw away.
pub live at_stake = if @game.is_under_way() { @game.id() } else { none }

pub live can_start_over = @game.is_under_way() and not playback.is_playing

live balance = purse.balance(gallery.profits, audit.past_panels, @game)

// The balance can be negative while the gallery is loading. So it can if two tabs that couldn't
// save have each sold a panel that was bought with the same money. No sale may be lost, so that's
// owed.
pub live to_spend: Size = max(@balance, 0)
pub live owed = if audit.has_all_sales { max(-@balance, 0) } else { 0 }

// Every sale that's been made in this browser.
import json { Json }
import storage
import ./rules/game { Sale }
import ./rules/orders { Order }

data Entry is Json { sale: Sale, sold_at: Moment }

live entries = storage.records<Entry>("sales")

pub live newest_first =
  @entries.all.values().sorted_by(entry => -entry.sold_at.ms()).map(entry => entry.sale)

pub live earned = @newest_first.sum(sale => sale.dollars)

// A sale is filed under its game's seed, so two tabs can't both be paid for one panel.
pub fn record(seed: Int, sale: Sale) {
  @entries.set("{seed}", Entry { sale, sold_at: Clock.now() })
}

pub fn sale_of(seed: Int) -> Sale? { @entries.all.get("{seed}")?.sale }

pub fn best_price(order: Order) -> Int? {
  @newest_first.filter(sale => sale.order == order).map(sale => sale.dollars).max()
}

// Every sale that's been made in this browser.
import json { Json }
import storage
import ./rules/game { Sale }
import ./rules/orders { Order }

data Entry is Json { sale: Sale, sold_at: Moment }

live entries = storage.records<Entry>("sales")

pub live is_loading = @entries.is_loading
pub live has_failed = @entries.has_failed

pub live newest_first =
  @entries.all.values().sorted_by(entry => -entry.sold_at.ms()).map(entry => entry.sale)

pub live earned = @newest_first.sum(sale => sale.dollars)

// A sale is filed under its game's seed, so two tabs can't both be paid for one panel.
pub fn record(seed: Int, sale: Sale) {
  save_until_kept("{seed}", Entry { sale, sold_at: Clock.now() })
}

action save_until_kept(key: Text, entry: Entry) {
  overlap if running

  loop {
    @entries.set(key, entry)
    await sleep(5s)
    if @entries.is_saved { return }
  }
}

pub fn sale_of(seed: Int) -> Sale? { @entries.all.get("{seed}")?.sale }

pub fn best_price(order: Order) -> Int? {
  @newest_first.filter(sale => sale.order == order).map(sale => sale.dollars).max()
}

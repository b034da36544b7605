// The gallery: every sale that's been made in this browser. It's saved apart from the game.
import json { Json }
import storage
import ./rules/game { PanelId, Sale }
import ./rules/orders { Order }

pub data Entry is Json { sale: Sale, sold_at: Moment }

live entries = storage.records<Entry>("sales")

// The sales that may not have reached the disk yet. One leaves only
// when `entries` has it, and has nothing left to save.
pub var unfiled = Map<PanelId, Entry>()

pub live has_failed = @entries.has_failed

// Whether the browser has handed over all that it has of the gallery.
pub live is_read = not @entries.is_loading and not @entries.is_unavailable

// The ids of the sales that it has, but which are damaged.
pub live unreadable = @entries.unreadable

pub live newest_first =
  @entries.all.values().sorted_by(entry => -entry.sold_at.ms()).map(entry => entry.sale)

pub live earned = @newest_first.sum(sale => sale.dollars)

pub live profits = Map.of(@entries.all.map((id, entry) => (id, entry.sale.profit())), it => it)

pub live costs = Map.of(@entries.all.map((id, entry) => (id, entry.sale.supply_bill())), it => it)

// A sale is filed under its panel's id, so two tabs can't both be paid for one panel.
pub fn record(id: PanelId, sale: Sale) {
  _ = @unfiled.get_or_insert(id, Entry { sale, sold_at: Clock.now() })
  save_until_kept()
}

// Takes over the sales that were `unfiled` in another tab, or on an earlier visit.
pub fn recover(sales: Map<PanelId, Entry>) {
  for id, entry in sales {
    // This one was saved, so it outranks a sale of the same panel that this tab has failed to file.
    if @entries.has_failed and @entries.all.get(id) == @unfiled.get(id) { @entries.set(id, entry) }

    @unfiled[id] = entry
  }

  save_until_kept()
}

pub action save_until_kept() {
  restart if running

  await until not @entries.is_loading
  loop {
    if @entries.is_saved { @unfiled.retain((id, _) => not @entries.all.has(id)) }
    if @unfiled.is_empty() { return }

    // A sale that's already in the gallery stands.
    for id, entry in @unfiled { @entries.set(id, @entries.all.get(id) else entry) }
    await sleep(5s)
  }
}

pub fn sale_of(id: PanelId) -> Sale? { @entries.all.get(id)?.sale }

pub fn best_price(order: Order) -> Int? {
  @newest_first.filter(sale => sale.order == order).map(sale => sale.dollars).max()
}

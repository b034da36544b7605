// Puts games and sales in a browser's storage, and takes them out again.
import json
import test_tabs { BrowserTab, open_tab }
import time
import ../../gallery { Entry }
import ../../rules/game { Game, PanelId, Sale }
import ../../rules/samples { bench_game, rose_row, sale_for, treated_game }
import ./steps { fire }

pub fn open_game(game: Game) -> BrowserTab {
  tab = open_tab("/")
  plant(tab, game)
  tab
}

// The sale that `open_bench` begins with.
pub const earlier_id: PanelId = "6"

// Opens a game in a browser that has one earlier sale, with no supplies in it.
pub fn open_bench(earned: Int = 55, game: Game = bench_game()) -> BrowserTab {
  tab = open_tab("/")
  hang(tab, earlier_id, sale_for(earned))
  plant(tab, game)
  tab
}

// A fired panel that's worth $37 and has $50 of supplies, which one sale of $55 paid for.
pub fn open_fired_bench() -> BrowserTab {
  tab = open_bench(game: treated_game())
  fire(tab)
  tab
}

// Saves a game, as another tab would.
pub fn plant(tab: BrowserTab, game: Game, is_heard: Bool = true) {
  plant_save(tab, json.encode(game), is_heard: is_heard)
}

pub fn plant_save(tab: BrowserTab, save: Str, is_heard: Bool = true) {
  tab.store(:unsent, "game", save, is_heard: is_heard)
}

// Opens the page again, and has it find this save.
pub fn reload_with(tab: BrowserTab, save: Str) {
  plant_save(tab, save, is_heard: false)
  tab.reload()
}

pub fn stored_save(tab: BrowserTab) -> Text {
  tab.stored(:unsent, "game") else panic("nothing was saved")
}

// The save of Poppy Field, from a page that closed before the rose row's sale reached the gallery.
pub fn save_ahead_of_gallery() -> Text {
  tab = open_game(rose_row())
  fire(tab)
  tab.set_storage_full(true)
  tab.click("Sell")
  tab.set_storage_full(false)
  tab.click("Next order")
  stored_save(tab)
}

// Where the gallery keeps a panel's sale.
pub fn sale_file(id: PanelId) -> Text { "sales/{id}" }

// Puts a sale in the gallery, as older than any that the test makes, or else as newer.
pub fn hang(tab: BrowserTab, id: PanelId, sale: Sale, is_newest: Bool = false) {
  year = if is_newest { 2030 } else { 2027 }
  sold_at = time.parse("{year}-01-01T00:00:00Z") else panic("that isn't a time")
  tab.store_file(sale_file(id), json.encode(Entry { sale, sold_at }).bytes)
}

pub fn is_filed(tab: BrowserTab, id: PanelId) -> Bool { tab.stored_file(sale_file(id)) is not none }

pub fn lose_sale(tab: BrowserTab, id: PanelId) { tab.store_file(sale_file(id), none) }

pub fn damage_sale(tab: BrowserTab, id: PanelId) { tab.store_file(sale_file(id), "spoiled".bytes) }

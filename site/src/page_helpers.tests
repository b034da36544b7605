// Steps that the page's tests share.
import json
import test_tabs { BrowserTab, TestColor, css, open_tab }
import time
import ./gallery { Entry }
import ./rules/game { Game, Sale }
import ./rules/samples { bench_game, rose_row }

pub fn open_game(game: Game) -> BrowserTab {
  tab = open_tab("/")
  tab.store(:unsent, "game", json.encode(game))
  tab
}

// Puts an earlier sale in the gallery.
pub fn hang(tab: BrowserTab, seed: Int, dollars: Int, supplies_used: Size = 0) {
  var earlier = rose_row()
  expect earlier.fire()
  sale = Sale { ..earlier.sale(), dollars, supplies_used }
  sold_at = time.parse("2027-01-01T00:00:00Z") else panic("that isn't a time")
  tab.store_file("sales/{seed}", json.encode(Entry { sale, sold_at }).bytes)
}

// Opens a game in a browser that has one earlier sale, with no supplies in it.
pub fn open_bench(earned: Int = 55, game: Game = bench_game()) -> BrowserTab {
  tab = open_tab("/")
  hang(tab, rose_row().seed, earned)
  tab.store(:unsent, "game", json.encode(game))
  tab
}

pub fn money(tab: BrowserTab) -> List<Text> { tab.texts(css("#earned, #purse")) }

// The order, the glass, the trays, the firings and the money.
pub fn progress(tab: BrowserTab) -> List<Text> {
  if tab.attribute("Show numbers", "aria-pressed") != "true" { tab.click("Show numbers") }
  tab.texts(css("#order h2, .square, .risk, .scoop, .firings .done, .log, #paid, .money"))
}

// Lays the left tray's scoops on these squares, in order.
pub fn lay(tab: BrowserTab, from: Int, to: Int) {
  for square in from..to {
    if square == from or square % 4 == 0 { tab.click(css("#scoop-0-0")) }
    tab.click(css("#square-{square}"))
  }
}

// Lays the bench's left tray on these squares as rose 1, which costs $0, $5, $10 and then $35.
pub fn play_bench(tab: BrowserTab, from: Int, to: Int) {
  supplies: List<List<Text>> = [[], ["Stain rose"], ["Flux 1"], ["Stain rose", "Flux 1"]]
  for square in from..to {
    if square == from { tab.click(css("#scoop-0-0")) }
    for supply in supplies[square] { tab.click(supply) }
    tab.click(css("#square-{square}"))
  }
}

// Lays the left tray's next scoops on these squares, with a flux on each.
pub fn lay_fluxed(tab: BrowserTab, from: Int, to: Int) {
  tab.click(css("#scoop-0-0"))
  for square in from..to {
    tab.press("x")
    tab.click(css("#square-{square}"))
  }
}

pub fn start_over(tab: BrowserTab) {
  for target in ["Start over", "Clear it"] { tab.click(target) }
}

pub fn scrap(tab: BrowserTab, title: Str = "Red Mesa") {
  for target in ["Orders", "Start {title}", "Scrap it"] { tab.click(target) }
}

pub fn fire(tab: BrowserTab) {
  tab.click(css("#fire"))
  tab.click("Skip")
}

// Reads a canvas in the landscapes' units, in which it's 600 wide.
pub fn color_on(tab: BrowserTab, selector: Str, x: F64, y: F64) -> TestColor {
  scale = tab.bounding_box(css(selector)).width / 600.0
  tab.color_at(css(selector), x * scale, y * scale)
}

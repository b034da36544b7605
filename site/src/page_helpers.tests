// Steps that the page's tests share.
import json
import test_tabs { BrowserTab, TestColor, css, open_tab }
import time
import ./gallery { Entry }
import ./rules/game { Game, Sale }
import ./rules/orders { Order }
import ./rules/panel { Panel }
import ./rules/players
import ./rules/samples { bench_game, panel_of }

// A game with this glass already laid.
pub fn game_with(panel: Panel, seed: Int = 1, order: Order = :lake) -> Game {
  text = json.fill(`{"order": ?, "seed": ?, "panel": ?, "trays": []}`, order.name, seed, panel)
  json.try_decode<Game>(text) else panic("that isn't a game")
}

pub fn open_game(game: Game) -> BrowserTab {
  tab = open_tab("/")
  tab.store(:unsent, "game", json.encode(game))
  tab
}

// Puts an earlier sale in the gallery.
pub fn hang(tab: BrowserTab, seed: Int, dollars: Int, supplies_used: Size = 0) {
  var earlier = rose_row()
  expect earlier.fire()
  sale = Sale { ..earlier.sale(), dollars, supplies_used }
  sold_at = time.parse("2027-01-01T00:00:00Z") else panic("that isn't a time")
  tab.store_file("sales/{seed}", json.encode(Entry { sale, sold_at }).bytes)
}

// Opens a game in a browser that has one earlier sale, with no supplies in it.
pub fn open_bench(earned: Int = 55, game: Game = bench_game()) -> BrowserTab {
  tab = open_tab("/")
  hang(tab, rose_row().seed, earned)
  tab.store(:unsent, "game", json.encode(game))
  tab
}

pub fn money(tab: BrowserTab) -> List<Text> { tab.texts(css("#earned, #purse")) }

// The order, the glass, the trays, the firings and the money.
pub fn progress(tab: BrowserTab) -> List<Text> {
  if tab.attribute("Show numbers", "aria-pressed") != "true" { tab.click("Show numbers") }
  tab.texts(css("#order h2, .square, .risk, .scoop, .firings .done, .log, #paid, .money"))
}

// A row of rose across the sky, whose squares have likenesses of 93, 92, 94, 94, 92 and 94. With
// this seed, B1–C1 rolls 2 and then 0, and E1–F1 rolls 1 and then 2.
pub fn rose_row() -> Game {
  game_with(panel_of(["rose1 rose1 rose3 rose3 rose3 rose4"]), seed: 6)
}

pub fn full_game(firings: Size = 0) -> Game {
  var game = Game(:lake, 3)
  players.fill_carefully(edit game)
  for _ in 0..firings { expect game.fire() }
  game
}

// Lays the left tray's scoops on these squares, in order.
pub fn lay(tab: BrowserTab, from: Int, to: Int) {
  for square in from..to {
    if square == from or square % 4 == 0 { tab.click(css("#scoop-0-0")) }
    tab.click(css("#square-{square}"))
  }
}

// Lays the bench's left tray on these squares as rose 1, which costs $0, $5, $10 and then $35.
pub fn play_bench(tab: BrowserTab, from: Int, to: Int) {
  supplies: List<List<Text>> = [[], ["Stain rose"], ["Flux 1"], ["Stain rose", "Flux 1"]]
  for square in from..to {
    if square == from { tab.click(css("#scoop-0-0")) }
    for supply in supplies[square] { tab.click(supply) }
    tab.click(css("#square-{square}"))
  }
}

// Lays the left tray's next scoops on these squares, with a flux on each.
pub fn lay_fluxed(tab: BrowserTab, from: Int, to: Int) {
  tab.click(css("#scoop-0-0"))
  for square in from..to {
    tab.press("x")
    tab.click(css("#square-{square}"))
  }
}

pub fn start_over(tab: BrowserTab) {
  for target in ["Start over", "Clear it"] { tab.click(target) }
}

pub fn scrap(tab: BrowserTab, title: Str = "Red Mesa") {
  for target in ["Orders", "Start {title}", "Scrap it"] { tab.click(target) }
}

pub fn fire(tab: BrowserTab) {
  tab.click(css("#fire"))
  tab.click("Skip")
}

// Reads a canvas in the landscapes' units, in which it's 600 wide.
pub fn color_on(tab: BrowserTab, selector: Str, x: F64, y: F64) -> TestColor {
  scale = tab.bounding_box(css(selector)).width / 600.0
  tab.color_at(css(selector), x * scale, y * scale)
}

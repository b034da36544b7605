// What a player sees.
import test_tabs { BrowserTab, TestColor, css }

pub fn money(tab: BrowserTab) -> List<Text> { tab.texts(css("#earned, #purse")) }

// All that the page shows of the game, apart from the money: its order, glass, trays and firings.
pub fn game_shown(tab: BrowserTab) -> List<Text> {
  if tab.attribute("Show numbers", "aria-pressed") != "true" { tab.click("Show numbers") }

  // A square that's under the pointer would show the held scoop.
  tab.hover(css("#prompt"))
  tab.texts(css("#order h2, .square, .risk, .tray, .offer, .firings .done, .log, #paid"))
}

// Reads one line of each picture in the gallery, newest first: "h3" is its title and stars, and
// ".story" the line under those.
pub fn in_gallery(tab: BrowserTab, line: Str) -> List<Text> {
  tab.click("Gallery")
  lines = tab.texts(css(".wall {line}"))
  tab.click("Close")
  lines
}

pub fn says_sales_are_gone(tab: BrowserTab) -> Bool {
  tab.has_text(css("body"), "Earlier sales are gone")
}

// Reads a canvas in the landscapes' units, in which it's 600 wide.
pub fn color_on(tab: BrowserTab, selector: Str, x: F64, y: F64) -> TestColor {
  scale = tab.bounding_box(css(selector)).width / 600.0
  tab.color_at(css(selector), x * scale, y * scale)
}

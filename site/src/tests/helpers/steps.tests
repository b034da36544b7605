// What a player does.
import test_tabs { BrowserTab, becomes_true, css }

// Lays the left tray's scoops on these squares, in order.
pub fn lay(tab: BrowserTab, from: Int, to: Int) {
  for square in from..to {
    if square == from or square % 4 == 0 { tab.click(css("#scoop-0-0")) }
    tab.click(css("#square-{square}"))
  }
}

// Lays the bench's left tray on these squares as rose 1, which costs $0, $5, $10 and then $35.
pub fn play_bench(tab: BrowserTab, from: Int, to: Int) {
  supplies: List<List<Text>> = [[], ["Stain rose"], ["Flux 1"], ["Stain rose", "Flux 1"]]
  for square in from..to {
    if square == from { tab.click(css("#scoop-0-0")) }
    for supply in supplies[square] { tab.click(supply) }
    tab.click(css("#square-{square}"))
  }
}

// Lays the left tray's next scoops on these squares, with a flux on each.
pub fn lay_fluxed(tab: BrowserTab, from: Int, to: Int) {
  tab.click(css("#scoop-0-0"))
  for square in from..to {
    tab.press("x")
    tab.click(css("#square-{square}"))
  }
}

pub fn fire(tab: BrowserTab) {
  tab.click(css("#fire"))
  tab.click("Skip")
}

// Returns the price that the page says was paid.
pub fn sell(tab: BrowserTab) -> ignorable Int {
  tab.click("Sell")
  tab.texts(css("#paid"))[0][1..].to_int() else panic("that isn't a price")
}

pub fn start_over(tab: BrowserTab) {
  for target in ["Start over", "Clear it"] { tab.click(target) }
}

// This leaves the question up, if there's a panel to ask about.
pub fn choose_order(tab: BrowserTab, title: Str = "Red Mesa") {
  for target in ["Orders", "Start {title}"] { tab.click(target) }
}

pub fn scrap(tab: BrowserTab, title: Str = "Red Mesa") {
  choose_order(tab, title: title)
  tab.click("Scrap it")
}

// Scraps the panel for Red Mesa, lays a tray of that with a flux on each scoop, for $50, and sells
// it. Returns its price. No two squares touch, so that's $10 at most.
pub fn sell_mesa_at_a_loss(tab: BrowserTab) -> Int {
  choose_order(tab)
  if tab.count(css("dialog.confirm")) > 0 { tab.click("Scrap it") }
  tab.click(css("#scoop-0-0"))
  for square in [0, 2, 4, 13] {
    tab.press("x")
    tab.click(css("#square-{square}"))
  }

  fire(tab)
  price = sell(tab)
  expect tab.texts(css("#outcome span"))[0] == "Supplies $50"
  price
}

// Presses a button that saves a picture, and returns the file.
pub fn download(tab: BrowserTab, button: Str = "Save picture") -> List<u8> {
  earlier = tab.downloads().size
  tab.click(button)
  expect becomes_true(30s, () => tab.downloads().size > earlier)
  tab.downloads()[earlier].body
}

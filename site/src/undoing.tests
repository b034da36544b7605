import test_tabs { BrowserTab, css, open_tab }

with test_tabs

// Lays the left tray's scoops on these squares, in order.
fn lay(tab: BrowserTab, from: Int, to: Int) {
  for square in from..to {
    if square == from or square % 4 == 0 { tab.click(css("#scoop-0-0")) }
    tab.click(css("#square-{square}"))
  }
}

test "Undo stops at a new deal" {
  tab = open_tab("/")
  lay(tab, 0, 4)
  second_deal = tab.texts(css(".scoop"))
  expect second_deal.size == 12 and tab.is_disabled("Undo")
  tab.press("ctrl+z")
  expect tab.texts(css("#laid")) == ["4 of 24"] and tab.texts(css(".scoop")) == second_deal

  lay(tab, 4, 5)
  tab.click("Undo")
  expect tab.texts(css("#laid")) == ["4 of 24"] and tab.texts(css(".scoop")) == second_deal
  expect tab.is_disabled("Undo")
}

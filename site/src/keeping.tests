// A sale is saved twice, with the game and in the gallery, and either save can fail by itself.
import test_tabs { css, wait }
import ./page_helpers { fire, open_game, rose_row }

with test_tabs

test "a panel that hangs in the gallery can't be fired and sold over its first sale" {
  tab = open_game(rose_row())
  tab.set_frame_rate(2)
  fire(tab)
  unsold = tab.stored(:unsent, "game")
  tab.click("Sell")
  tab.store(:unsent, "game", unsold)
  tab.reload()
  tab.press("f")
  wait(5s)
  if tab.count(css("button", text: "Sell")) > 0 { tab.click("Sell") }
  tab.click("Gallery")
  expect tab.texts(css(".story")) == ["1 firing, 0 cracks, sold for $55"]
}

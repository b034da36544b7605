// The list of panels that have been sold.
import test_tabs { css, open_tab, wait }
import ../../rules/game { game_with }
import ../../rules/samples { panel_of }
import ../helpers/setups { plant }

with test_tabs

test "an empty gallery says how to fill it" {
  tab = open_tab("/")
  tab.click("Gallery")
  expect tab.has_text(css("dialog"), "Sell a panel")
}

test "the gallery lists the newest sales first, and adds them all up" {
  set_time_limit(120s)
  tab = open_tab("/")
  for seed in 0..10 {
    // A lone rose on A1 is 93% alike, so it fetches $9, or $13 if it's fired twice.
    var game = game_with(panel_of(["rose1"]), seed: seed)
    expect game.fire() and (seed < 9 or game.fire())
    plant(tab, game)
    tab.click("Sell")
    wait(1s)
  }

  tab.click("Gallery")
  expect tab.is_visible("10 panels sold, for $94") and tab.count(css(".story")) == 9
  expect tab.texts(css(".story"))[..2]
    == ["2 firings, 0 cracks, sold for $13", "1 firing, 0 cracks, sold for $9"]
  tab.click("Show older panels")
  expect tab.count(css(".story")) == 10
}

// The page as a whole. Its other tests are in tests/, and README.md says how they're filed.
import test_tabs { css, open_tab }
import ./rules/samples { full_game }
import ./tests/helpers/setups { open_game }
import ./tests/helpers/steps { fire }

with test_tabs

test "a whole game, from the first tray to the gallery" {
  set_time_limit(120s)
  tab = open_tab("/")
  for square in 0..24 {
    if square % 4 == 0 { tab.click(css("#scoop-{square % 3}-1")) }
    tab.click(css("#square-{square}"))
  }

  expect tab.texts(css("#prompt")) == ["The panel is ready for the kiln."]
  fire(tab)
  fire(tab)
  offer = tab.texts(css("#offer"))[0]
  tab.click("Sell")
  tab.click("Gallery")
  expect tab.is_visible("1 panel sold, for {offer}")
}

test "the page survives a player who presses things at random" {
  set_time_limit(120s)
  tab = open_game(full_game(firings: 1))
  tab.set_frame_rate(2)
  tab.run_random_steps(40)
  expect tab.count(css(".square")) == 24
}

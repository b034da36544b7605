// The page as a whole. Its other tests are in tests/, and README.md says how they're filed.
import test_tabs { becomes_true, css, open_tab }
import ./rules/game { Game }
import ./rules/samples { full_game }
import ./tests/helpers/readings { in_gallery }
import ./tests/helpers/setups { open_game }
import ./tests/helpers/steps { download, fire }

with test_tabs

test "a whole game, from the first tray to the gallery" {
  set_time_limit(120s)
  tab = open_tab("/")
  for square in 0..24 {
    if square % 4 == 0 { tab.click(css("#scoop-{square % 3}-1")) }
    tab.click(css("#square-{square}"))
  }

  expect tab.texts(css("#prompt")) == ["The panel is ready for the kiln."]
  fire(tab)
  fire(tab)
  offer = tab.texts(css("#offer"))[0]
  tab.click("Sell")
  tab.click("Gallery")
  expect tab.is_visible("1 panel sold, for {offer}")
}

test "the page survives a player who presses things at random" {
  set_time_limit(120s)
  tab = open_game(full_game(firings: 1))
  tab.set_frame_rate(2)
  tab.run_random_steps(40)
  expect tab.count(css(".square")) == 24
}

test "README.md's first panel can be played to its saved picture, whichever trays are dealt" {
  set_time_limit(120s)
  tab = open_game(Game(:lake, each(0..4)))
  tab.set_frame_rate(2)
  tab.click(css("#scoop-0-0"))
  for square in 0..4 { tab.click(css("#square-{square}")) }
  expect tab.count(css(".scoop")) == 12
  tab.click("Fire the kiln")
  expect becomes_true(10s, () => tab.count(css("#offer")) == 1)
  tab.click("Sell")
  _ = download(tab)
  expect tab.downloads().map(file => file.name) == ["sunset-lake.png"]
  expect in_gallery(tab, "h3") == ["Sunset Lake ☆☆☆"]
}

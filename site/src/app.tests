import test_tabs { css, open_tab }
import ./rules/game { Game, Pick }
import ./rules/samples { full_game }
import ./tests/helpers/setups { open_bench, open_game }
import ./tests/helpers/steps { fire }

with test_tabs

test "a whole game, from the first tray to the gallery" {
  set_time_limit(120s)
  tab = open_tab("/")
  for square in 0..24 {
    if square % 4 == 0 { tab.click(css("#scoop-{square % 3}-1")) }
    tab.click(css("#square-{square}"))
  }

  expect tab.texts(css("#prompt")) == ["The panel is ready for the kiln."]
  fire(tab)
  fire(tab)
  offer = tab.texts(css("#offer"))[0]
  tab.click("Sell")
  tab.click("Gallery")
  expect tab.is_visible("1 panel sold, for {offer}")
}

test "the page fits a small phone, and a firing brings the panel into sight" {
  tab = open_game(full_game(firings: 2))
  tab.resize(320, 480)
  expect not tab.overflows_horizontally(css("html"))
  expect not tab.overflows_horizontally(css(".kiln"))
  tab.click("One more firing")
  expect tab.bounding_box(css("#board")).y >= 0.0
}

test "a large purse doesn't push the buttons off a small phone" {
  tab = open_bench(earned: 12_345)
  tab.resize(320, 480)
  expect not tab.overflows_horizontally(css("html, header"))
}

test "a small laptop shows the trays and the kiln's buttons without scrolling" {
  tab = open_game(full_game(firings: 2))
  tab.resize(1280, 620)
  for box in tab.bounding_boxes(css(".trays, .choices")) { expect box.y + box.height <= 620.0 }
}

// The Lighthouse has the most colors, and the longest name of one.
fn lighthouse(laid: Size) -> Game {
  var game = Game(:lighthouse, 3)
  for square in 0..laid { expect game.lay(Pick { tray: 0, position: 0 }, square) }
  _ = game.fire()
  game
}

test "the panel, trays and supplies fit a laptop and a phone, and don't move as a scoop is treated" {
  set_time_limit(120s)
  width = each(1280, 390)
  (laid, earned) = each((0, 12_345), (3, 5), (24, 0))
  tab = open_bench(earned: earned, game: lighthouse(laid))
  tab.resize(width, 800)
  parts = css("#board, .tray, .choice")
  places = tab.bounding_boxes(parts)
  expect places.all(box => box.y >= 0.0 and box.y + box.height <= 800.0)
  expect not tab.overflows_horizontally(css("html, header, .supplies, .choice"))
  expect tab.bounding_boxes(css(".choice")).all(box => box.width >= 40.0 and box.height >= 44.0)

  for target in [css("#scoop-0-0"), "Stain cobalt", "Flux 6"] {
    if tab.is_enabled(target) { tab.click(target) }
    expect tab.bounding_boxes(parts) == places
  }
}

test "the page survives a player who presses things at random" {
  set_time_limit(120s)
  tab = open_game(full_game(firings: 1))
  tab.set_frame_rate(2)
  tab.run_random_steps(40)
  expect tab.count(css(".square")) == 24
}

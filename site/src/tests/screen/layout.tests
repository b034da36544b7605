// The page fits a phone and a laptop.
import test_tabs { css }
import ../../rules/game { Game, Pick }
import ../../rules/samples { full_game, rose_row }
import ../helpers/setups { open_bench, open_game }

with test_tabs

test "the page fits a small phone, and a firing brings the panel into sight" {
  tab = open_game(full_game(firings: 2))
  tab.resize(320, 480)
  expect not tab.overflows_horizontally(css("html"))
  expect not tab.overflows_horizontally(css(".kiln"))
  tab.click("One more firing")
  expect tab.bounding_box(css("#board")).y >= 0.0
}

test "a large purse doesn't push the buttons off a small phone" {
  tab = open_bench(earned: 12_345)
  tab.resize(320, 480)
  expect not tab.overflows_horizontally(css("html, header"))
}

test "a small laptop shows the trays and the kiln's buttons without scrolling" {
  tab = open_game(full_game(firings: 2))
  tab.resize(1280, 620)
  for box in tab.bounding_boxes(css(".trays, .choices")) { expect box.y + box.height <= 620.0 }
}

// The Lighthouse has the most colors, and the longest name of one.
fn lighthouse(laid: Size) -> Game {
  var game = Game(:lighthouse, 3)
  for square in 0..laid { expect game.lay(Pick { tray: 0, position: 0 }, square) }
  _ = game.fire()
  game
}

test "the panel, trays and supplies fit a laptop and a phone, and don't move as a scoop is treated" {
  set_time_limit(120s)
  width = each(1280, 390)
  (laid, earned) = each((0, 12_345), (3, 5), (24, 0))
  tab = open_bench(earned: earned, game: lighthouse(laid))
  tab.resize(width, 800)
  parts = css("#board, .tray, .choice")
  places = tab.bounding_boxes(parts)
  expect places.all(box => box.y >= 0.0 and box.y + box.height <= 800.0)
  expect not tab.overflows_horizontally(css("html, header, .supplies, .choice"))
  expect tab.bounding_boxes(css(".choice")).all(box => box.width >= 40.0 and box.height >= 44.0)

  for target in [css("#scoop-0-0"), "Stain cobalt", "Flux 6"] {
    if tab.is_enabled(target) { tab.click(target) }
    expect tab.bounding_boxes(parts) == places
  }
}

test "Start over is well apart from Undo and the kiln's button, and a tap brings the bare panel into sight" {
  set_time_limit(120s)
  width = each(1280, 390)
  tab = open_game(rose_row())
  tab.resize(width, 800)
  button = tab.bounding_box("Start over")
  for other in tab.bounding_boxes(css("[aria-label=Undo], #fire")) {
    expect other.y - (button.y + button.height) >= 60.0
      or button.y - (other.y + other.height) >= 60.0
  }

  for target in ["Start over", "Clear it"] { tab.tap(target) }
  expect tab.texts(css("#laid")) == ["0 of 24"]
  for box in tab.bounding_boxes(css("#board, .trays, .supplies")) {
    expect box.y >= 0.0 and box.y + box.height <= 800.0
  }
}

// What a firing does to the panel and its offer.
import test_tabs { css, open_tab }
import ../../paint/edges
import ../../rules/game { game_with }
import ../../rules/samples { cracked, full_game, panel_of, rose_row }
import ../../rules/shapes { Point }
import ../helpers/readings { color_on }
import ../helpers/setups { open_game }
import ../helpers/steps { fire, lay }

with test_tabs

test "the kiln can't be fired empty, or in the middle of a tray" {
  tab = open_tab("/")
  tab.click(css("#scoop-0-0"))
  for square in 0..4 {
    expect tab.is_disabled("Fire the kiln") and tab.texts(css("#laid")) == ["{square} of 24"]
    tab.click(css("#square-{square}"))
  }

  fire(tab)
  expect tab.is_disabled("Undo") and tab.is_enabled("One more firing")
}

test "the offer is for the whole row while it holds, and for the larger part once it cracks" {
  tab = open_game(rose_row())
  fire(tab)

  // The six likenesses add up to 559%, at $10 a square.
  expect tab.texts(css("#offer, #piece, #likeness")) == ["$55", "6 of 24", "93%"]
  tab.click("Last firing: 2 dice, 0 cracks")
  expect tab.texts(css(".log li"))
    == ["B1–C1: difference 2, rolled 2, held", "E1–F1: difference 1, rolled 1, held"]
  expect color_on(tab, "#priced", 150, 50).a == 0

  // The last four add up to 374%, at $14 a square.
  fire(tab)
  expect tab.texts(css("#offer, #piece")) == ["$52", "4 of 24"]
  expect tab.texts(css(".log summary")) == ["Last firing: 2 dice, 1 crack"]
  expect tab.texts(css(".log li"))[0] == "B1–C1: difference 2, rolled 0, cracked"
  expect tab.texts(css(".firings .done")) == ["$55", "$52"] and tab.texts(css(".fell")) == ["$52"]
  expect color_on(tab, "#priced", 150, 50).a > 100 and color_on(tab, "#priced", 250, 50).a == 0
}

test "the picture blends across a seam that holds, and not across one that cracks" {
  // With this seed, A1–B1 rolls 3 and cracks.
  tab = open_game(game_with(panel_of(["ink1 rose6 ink6"]), seed: 6))
  fire(tab)
  for y in [20.0, 35.0, 50.0] {
    expect color_on(tab, "#board > .painting", 85, y).r < 70
    expect color_on(tab, "#board > .painting", 201, y).r > 100
  }
}

test "a crack is drawn on its seam" {
  (x, y) = edges.crack_line(1)[3]
  tab = open_game(rose_row())
  fire(tab)
  expect color_on(tab, "#board > .painting", x, y).r > 200
  fire(tab)
  expect color_on(tab, "#board > .painting", x, y).r < 110
}

test "a firing puts the numbers away until they're asked for" {
  tab = open_game(rose_row())
  fire(tab)
  expect tab.texts(css(".risk, .expansion")) == []
  tab.click("Show numbers")
  expect tab.texts(css(".risk")) == ["20%", "10%"]
}

test "a touch-up covers a square, and has to be fired before there's another offer" {
  game = full_game(firings: 1)
  tab = open_game(game)
  tab.click(css("#scoop-2-0"))
  tab.click(css("#square-8"))
  expect tab.name_of(css("#square-8")) == "C2: {game.trays[2][0].name()}"
  expect tab.count(css(".scoop, #offer")) == 0
  fire(tab)
  expect tab.count(css("#offer")) == 1
}

test "the seventh firing is the last" {
  tab = open_game(full_game(firings: 6))
  fire(tab)
  expect tab.is_disabled("One more firing") and tab.count(css(".scoop")) == 0
  expect tab.has_text(css("#prompt"), "It's time to sell.")
}

test "the seventh firing waits for a full panel" {
  set_time_limit(120s)
  tab = open_tab("/")
  lay(tab, 0, 4)
  for _ in 0..6 { fire(tab) }
  expect tab.is_disabled("One more firing")
  tab.press("f")
  expect tab.count(css(".show, #outlook")) == 0 and tab.count(css(".firings .done")) == 6
  expect tab.has_text(css("#prompt"), "The last firing waits for a full panel.")
  expect tab.is_enabled("Sell") and tab.count(css(".scoop")) == 12

  lay(tab, 4, 20)
  tab.press("f")
  expect tab.is_disabled("One more firing") and tab.count(css(".show, #outlook")) == 0

  // While a scoop is held, the line under the panel is about that.
  lay(tab, 20, 23)
  expect tab.has_text(css(".kiln"), "The last firing waits for a full panel.")

  lay(tab, 23, 24)
  expect tab.count(css("#outlook")) == 1 and not tab.has_text(css("main"), "waits for")
  fire(tab)
  expect tab.count(css(".firings .done")) == 7
  offer = tab.texts(css("#offer"))
  tab.click("Sell")
  expect tab.texts(css("#paid")) == offer
}

test "the outlook gives the next offer if all holds, and the risk of a worse one" {
  tab = open_game(rose_row())
  fire(tab)

  // 559% of $14 is $78. Losing F1 would still leave $65, so only B1–C1 matters, and its risk is
  // 20%.
  expect tab.texts(css("#outlook dd")) == ["$78", "about 20%"]
  expect tab.is_visible("Risk of falling below $55")
}

test "at an offer of $0, the outlook has no line about falling" {
  tab = open_game(game_with(panel_of(["snow1 snow2"]), order: :aurora))
  fire(tab)
  expect tab.texts(css(".log summary")) == ["Last firing: 1 die, 0 cracks"]
  expect tab.texts(css("#offer, #outlook > *")) == ["$0", "Next offer, if every seam holds", "$0"]
}

test "the gold line goes round the piece that's priced, and nowhere else" {
  tab = open_game(game_with(cracked(panel_of(["rose1 rose1 rose1", "rose1"]), [(0, 6)])))
  fire(tab)

  // The rim and the crack under A1 are edged. A seam inside the piece and the shard's foot aren't.
  points: [Point] = [(150, 0.3), edges.crack_line(20)[3], (101.5, 50), edges.crack_line(26)[3]]
  colors = points.map(((x, y)) => color_on(tab, "#priced", x, y))
  expect colors.map(color => color.a == 255 and color.r > color.b + 50)
    == [true, true, false, false]
}

test "a touch-up is painted over the old glass" {
  var game = game_with(panel_of(["ink1 ink1 ink1 ink1 ink1 ink1"; 4]), seed: 2)
  expect game.fire() and game.trays[0][0].pigment == :teal
  tab = open_game(game)
  expect color_on(tab, "#board > .painting", 250, 150).g < 70
  tab.click(css("#scoop-0-0"))
  tab.click(css("#square-8"))
  expect color_on(tab, "#board > .painting", 250, 150).g > 110
}

test "another order's figures are for its own landscape" {
  tab = open_game(game_with(panel_of(["teal1 teal1"]), order: :mesa))
  fire(tab)

  // The mesa's teal sky covers 94% of A1 and 89% of B1. That's 183% of $10, and next of $14.
  expect tab.texts(css("#offer, #likeness, #outlook dd")) == ["$18", "91%", "$25", "none"]
}

// A firing, while it's being shown.
import test_tabs { becomes_true, css, wait }
import ../../paint/edges
import ../../rules/game { game_with }
import ../../rules/grid
import ../../rules/samples { full_game, panel_of, rose_row }
import ../helpers/readings { color_on }
import ../helpers/setups { open_game }
import ../helpers/steps { fire }

with test_tabs

test "the dice land on their seams, and the offer changes only when the glass has cooled" {
  tab = open_game(rose_row())
  tab.set_frame_rate(4)
  fire(tab)
  tab.click("One more firing")
  expect tab.count(css(".die.tumbling")) == 2
  wait(1500ms)
  expect tab.texts(css(".show [aria-label='Seam B1–C1']")) == ["0 below 2"]
  expect tab.texts(css(".show [aria-label='Seam E1–F1']")) == ["2"]
  expect tab.texts(css("#offer")) == ["$55"]
  wait(2s)
  expect tab.count(css(".die")) == 0 and tab.texts(css("#offer")) == ["$52"]
}

test "a hot kiln takes neither a second firing nor a scoop" {
  tab = open_game(full_game(firings: 1))
  tab.double_click("One more firing")
  tab.click(css("#scoop-0-0"))
  tab.press_in(css("#square-0"), "enter")
  tab.click("Skip")
  expect tab.count(css(".firings .done")) == 2 and tab.count(css("#offer")) == 1
  expect tab.count(css(".scoop[aria-pressed=true]")) == 0
}

test "a new crack shows in the glow, and in the picture that cools out of it" {
  tab = open_game(rose_row())
  tab.set_frame_rate(4)
  fire(tab)
  tab.click("One more firing")
  wait(2s)
  (cracked, held) = (edges.crack_line(1)[3], edges.crack_line(4)[3])
  for canvas in ["#heat", ".result canvas"] {
    expect color_on(tab, canvas, cracked.0, cracked.1).r < 110
    expect color_on(tab, canvas, held.0, held.1).r > 180
  }
}

test "every die that was rolled is shown on its own seam, and then in the log" {
  var game = game_with(panel_of(["rose1 rose6 rose5", "rose6 rose1 rose1", "rose2 rose4 rose1"]))
  tab = open_game(game)
  tab.set_frame_rate(4)
  tab.click("Fire the kiln")
  expect game.fire() and becomes_true(5s, () => tab.count(css(".die.tumbling")) == 0)

  // Two of the twelve seams have matching glass.
  expect tab.count(css(".die")) == 10 and 0 < game.panel.crack_count() < 10
  expect tab.count(css(".die.cracked")) == game.panel.crack_count()
  squares = tab.bounding_boxes(css(".square"))
  for trial in game.last_trials {
    reason = if trial.has_cracked { " below {trial.difference}" } else { "" }
    die = css(".show [aria-label='Seam {grid.seam_name(trial.seam)}']")
    expect tab.texts(die) == ["{trial.roll}{reason}"]
    (box, (a, b)) = (tab.bounding_box(die), grid.ends(trial.seam))
    expect squares.filter(square => square.overlaps(box)) == [squares[a], squares[b]]
    (x, y) = edges.crack_line(trial.seam)[3]
    expect (color_on(tab, "#heat", x, y).r < 110) == trial.has_cracked
  }

  tab.click("Skip")
  tab.click(css(".log summary"))
  lines = game.last_trials.map(trial => {
    verdict = if trial.has_cracked { "cracked" } else { "held" }
    "{grid.seam_name(trial.seam)}: difference {trial.difference}, rolled {trial.roll}, {verdict}"
  })

  expect tab.texts(css(".log li")).sorted() == lines.sorted()
}

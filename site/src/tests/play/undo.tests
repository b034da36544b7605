// Taking scoops back.
import test_tabs { BrowserTab, css, open_tab }
import ../helpers/readings { game_shown }
import ../helpers/steps { fire, lay }

with test_tabs

fn is_warned(tab: BrowserTab) -> Bool { tab.has_text(css("#prompt"), "can't be taken back") }

test "a tray's last scoop comes with a warning, and until it's laid the whole tray can be undone" {
  tab = open_tab("/")
  dealt = tab.texts(css(".scoop"))
  lay(tab, 0, 3)
  expect is_warned(tab)
  for _ in 0..3 {
    tab.click("Undo")
    expect not is_warned(tab)
  }

  expect tab.texts(css("#laid")) == ["0 of 24"] and tab.texts(css(".scoop")) == dealt
}

test "Undo stops at a new deal" {
  tab = open_tab("/")
  lay(tab, 0, 4)
  second_deal = tab.texts(css(".scoop"))
  expect second_deal.size == 12 and tab.is_disabled("Undo")
  tab.press("ctrl+z")
  expect tab.texts(css("#laid")) == ["4 of 24"] and tab.texts(css(".scoop")) == second_deal

  lay(tab, 4, 5)
  tab.click("Undo")
  expect tab.texts(css("#laid")) == ["4 of 24"] and tab.texts(css(".scoop")) == second_deal
  expect tab.is_disabled("Undo")
}

test "the scoop that fills the panel can be undone, back to the sixth deal, and so can a touch-up" {
  set_time_limit(120s)
  tab = open_tab("/")
  lay(tab, 0, 20)
  sixth_deal = tab.texts(css(".scoop"))
  lay(tab, 20, 23)
  expect tab.has_text(css("#prompt"), "Lay ") and not is_warned(tab)
  lay(tab, 23, 24)
  for _ in 0..4 { tab.click("Undo") }
  expect tab.is_disabled("Undo")
  expect tab.texts(css("#laid")) == ["20 of 24"] and tab.texts(css(".scoop")) == sixth_deal

  lay(tab, 20, 24)
  fire(tab)
  lay(tab, 0, 1)
  expect tab.is_disabled("Sell")
  tab.click("Undo")
  expect tab.is_enabled("Sell")
}

// Makes a move. If it shows new scoops or rolls the dice, Undo mustn't reach anything before it.
// If it doesn't, Undo has to take it back, and it's then made again.
fn check_undo(tab: BrowserTab, move: fn()) {
  before = game_shown(tab)
  (scoops, firings) = (tab.count(css(".scoop")), tab.count(css(".firings .done")))
  move()
  after = game_shown(tab)
  shows_luck = tab.count(css(".scoop")) >= scoops or tab.count(css(".firings .done")) > firings
  expect after != before and tab.is_disabled("Undo") == shows_luck
  tab.press("ctrl+z")
  expect game_shown(tab) == if shows_luck { after } else { before }
  if not shows_luck { move() }
  expect game_shown(tab) == after
}

test "through a whole game, Undo takes back just the moves that showed no new trays or dice" {
  set_time_limit(120s)
  fires_early = each(false, true)
  tab = open_tab("/")
  for square in 0..24 {
    check_undo(tab, () => {
      tab.click(css("#scoop-{square / 4 % 3}-0"))
      expect is_warned(tab) == (square % 4 == 3 and square < 23)
      tab.click(css("#square-{square}"))
    })

    if fires_early and square % 8 == 3 { check_undo(tab, () => fire(tab)) }
  }

  for square in 0..2 {
    check_undo(tab, () => fire(tab))
    check_undo(tab, () => lay(tab, square, square + 1))
  }
}

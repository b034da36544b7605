// Choosing an order, and scrapping a panel for it.
import test_tabs { css, open_tab, wait }
import ../../rules/game { Game, Pick }
import ../../rules/samples { full_game, rose_row }
import ../helpers/readings { color_on }
import ../helpers/setups { open_bench, open_game, plant }
import ../helpers/steps { choose_order, fire, lay_fluxed, play_bench, scrap }

with test_tabs

test "any order can be started from a bare panel, with no question" {
  tab = open_tab("/")
  tab.click(css("#scoop-0-0"))
  choose_order(tab)
  expect tab.texts(css("#order h2")) == ["Red Mesa"] and tab.count(css("dialog")) == 0
  expect tab.name_of(css("#square-0")) == "A1: bare, wants teal"
  expect tab.count(css(".scoop[aria-pressed=true]")) == 0
}

test "work isn't scrapped without asking" {
  tab = open_game(rose_row())
  choose_order(tab)
  tab.click("Keep working")
  tab.click("Close")
  expect tab.texts(css("#order h2, #laid")) == ["Sunset Lake", "6 of 24"]
}

test "a panel that can't be fired, with a tray half laid or no firings left, is asked about too" {
  var started = Game(:lake, 1)
  expect started.lay(Pick { tray: 0, position: 0 }, 0)
  tab = open_game(each(started, full_game(firings: 7)))
  choose_order(tab)
  expect tab.is_visible("Scrap it")
}

test "a panel that's scrapped in the kiln doesn't come back" {
  tab = open_game(rose_row())
  tab.set_frame_rate(2)
  tab.click("Fire the kiln")
  scrap(tab)
  expect tab.count(css(".die")) == 0
  wait(5s)
  expect tab.texts(css("#order h2, #laid")) == ["Red Mesa", "0 of 24"]
}

test "the book keeps each order's best price, and not its latest" {
  tab = open_game(full_game(firings: 3))
  tab.click("Sell")
  plant(tab, rose_row())
  fire(tab)
  tab.click("Sell")
  tab.click("Orders")
  expect tab.texts(css(".best"))[..2] == ["Your best: $274", "Not made yet"]
}

test "the order's picture and the sketch both change from a rose sky to a teal one" {
  tab = open_tab("/")
  canvases = ["#order canvas", "#board > .painting"]
  expect canvases.map(canvas => color_on(tab, canvas, 550, 20)).all(sky => sky.r > sky.g + 40)
  choose_order(tab)
  expect canvases.map(canvas => color_on(tab, canvas, 550, 20)).all(sky => sky.g > sky.r + 40)
}

test "declining leaves the book, Undo and the stained scoop, and a later yes is for the last choice" {
  set_time_limit(120s)
  tab = open_bench()
  lay_fluxed(tab, 0, 2)
  for target in ["Stain ink", "Orders", "Start Red Mesa", "Keep working"] { tab.click(target) }
  expect tab.texts(css("dialog h2")) == ["The order book"]
  tab.click("Close")
  expect tab.texts(css("#purse, .scoop[aria-pressed=true], #charge, #laid"))
    == ["$40 to spend", "6 ink", "Laying it will cost $15.", "2 of 24"]
  expect tab.is_enabled("Undo")

  for target in ["Orders", "Start Red Mesa", "Keep working", "Start Cherry Peak"] {
    tab.click(target)
  }

  expect tab.has_text(css("dialog.confirm"), "The $15 that")
  tab.click("Scrap it")
  expect tab.count(css("dialog")) == 0 and tab.is_disabled("Undo")
  expect tab.texts(css("#purse, #next-price, #order h2, #laid"))
    == ["$40 to spend", "Next supply: $5", "Cherry Peak", "0 of 24"]
}

test "a question that's put during a firing outlasts it, and declining leaves the fired panel" {
  set_time_limit(120s)
  tab = open_bench()
  tab.set_frame_rate(2)
  play_bench(tab, 0, 4)
  for target in ["Fire the kiln", "Orders", "Start Cherry Peak"] { tab.click(target) }
  expect tab.count(css(".show")) == 1 and tab.is_visible("Scrap it")
  wait(5s)
  expect tab.count(css(".show")) == 0 and tab.is_visible("Scrap it")
  for target in ["Keep working", "Close"] { tab.click(target) }
  expect tab.texts(css("#order h2, #offer, #piece")) == ["Sunset Lake", "$37", "4 of 24"]
}

test "the question doesn't speak of supplies if the panel has none" {
  tab = open_game(rose_row())
  choose_order(tab)
  expect not tab.has_text(css("dialog.confirm"), "supplies")
}

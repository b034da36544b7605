import json
import test_tabs { css, open_tab, wait }
import ./page_helpers { color_on, fire, full_game, open_game, rose_row }
import ./rules/game { Game, Pick }

with test_tabs

test "any order can be started from a bare panel, with no question" {
  tab = open_tab("/")
  tab.click(css("#scoop-0-0"))
  tab.click("Orders")
  tab.click("Start Red Mesa")
  expect tab.texts(css("#order h2")) == ["Red Mesa"] and tab.count(css("dialog")) == 0
  expect tab.name_of(css("#square-0")) == "A1: bare, wants teal"
  expect tab.count(css(".scoop[aria-pressed=true]")) == 0
}

test "work isn't scrapped without asking" {
  tab = open_game(rose_row())
  tab.click("Orders")
  tab.click("Start Red Mesa")
  tab.click("Keep working")
  tab.click("Close")
  expect tab.texts(css("#order h2, #laid")) == ["Sunset Lake", "6 of 24"]
}

test "a panel that can't be fired, with a tray half laid or no firings left, is asked about too" {
  var started = Game(:lake, 1)
  expect started.lay(Pick { tray: 0, position: 0 }, 0)
  tab = open_game(each(started, full_game(firings: 7)))
  tab.click("Orders")
  tab.click("Start Red Mesa")
  expect tab.is_visible("Scrap it")
}

test "a panel that's scrapped in the kiln doesn't come back" {
  tab = open_game(rose_row())
  tab.set_frame_rate(2)
  tab.click("Fire the kiln")
  tab.click("Orders")
  tab.click("Start Red Mesa")
  tab.click("Scrap it")
  expect tab.count(css(".die")) == 0
  wait(5s)
  expect tab.texts(css("#order h2, #laid")) == ["Red Mesa", "0 of 24"]
}

test "the book keeps each order's best price, and not its latest" {
  tab = open_game(full_game(firings: 3))
  tab.click("Sell")
  tab.store(:unsent, "game", json.encode(rose_row()))
  fire(tab)
  tab.click("Sell")
  tab.click("Orders")
  expect tab.texts(css(".best"))[..2] == ["Your best: $274", "Not made yet"]
}

test "the order's picture and the sketch both change from a rose sky to a teal one" {
  tab = open_tab("/")
  canvases = ["#order canvas", "#board > .painting"]
  expect canvases.map(canvas => color_on(tab, canvas, 550, 20)).all(sky => sky.r > sky.g + 40)
  tab.click("Orders")
  tab.click("Start Red Mesa")
  expect canvases.map(canvas => color_on(tab, canvas, 550, 20)).all(sky => sky.g > sky.r + 40)
}

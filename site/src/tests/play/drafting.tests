// Choosing a tray, and laying its scoops.
import test_tabs { css, open_tab, role }
import ../../rules/game { Game, game_with }
import ../../rules/samples { panel_of }
import ../helpers/readings { color_on }
import ../helpers/setups { open_game }
import ../helpers/steps { fire, lay }

with test_tabs

test "the first screen has an order, a bare panel and three trays of four" {
  tab = open_tab("/")
  expect tab.texts(css("#order h2")) == ["Sunset Lake"]
  expect tab.count(css(".tray")) == 3 and tab.count(css(".scoop")) == 12
  expect tab.texts(css(".wanted"))[6..12] == ["plum", "plum", "amber", "lemon", "amber", "plum"]
  expect tab.is_disabled("Undo")
}

test "laying a scoop drafts its tray, and picks up the next scoop" {
  tab = open_tab("/")
  tab.click("rose 2")
  tab.click("A1: bare, wants rose")
  expect tab.name_of(css("#square-0")) == "A1: rose 2"
  expect tab.texts(css(".scoop")) == ["1 teal", "3 plum", "1 teal"]
  expect tab.has_text(css("#prompt"), "Lay teal 1 ")
}

test "nothing is laid with no scoop in hand, or on a square that's taken" {
  tab = open_tab("/")
  tab.click(css("#square-0"))
  expect tab.count(css(".expansion")) == 0
  tab.click("rose 2")
  tab.double_click(css("#square-0"))
  expect tab.texts(css(".expansion")) == ["2"] and tab.count(css(".scoop")) == 3
}

test "the squares that want the held color light up" {
  tab = open_tab("/")
  tab.click("plum 3")
  expect tab.texts(css(".suits")) == ["plum", "plum", "plum"]
}

test "the square under the aurora's tall fir wants ink, which is 60% alike, and not cobalt at 40%" {
  tab = open_game(Game(:aurora, 1))
  expect tab.name_of(css("#square-17")) == "F3: bare, wants ink"
}

test "a seam's risk shows before the scoop is laid" {
  tab = open_tab("/")
  tab.click("plum 3")
  tab.click(css("#square-7"))
  tab.hover(css("#square-13"))
  expect tab.texts(role(:group, "Seam B2–B3")) == ["20%"]

  (mark, square) = (tab.bounding_box(css(".risk")), tab.bounding_box(css("#square-13")))
  expect (mark.y + mark.height / 2.0 - square.y).abs() < 2.0
  expect (mark.x + mark.width / 2.0 - square.x - square.width / 2.0).abs() < 2.0

  tab.hover("Undo")
  expect tab.count(css(".risk")) == 0
}

test "a laid scoop is painted on its square, and Undo puts it back with the other trays" {
  tab = open_tab("/")
  dealt = tab.texts(css(".scoop"))
  bare = tab.color_at(css("#board > .painting"), 40.0, 40.0)
  tab.click("ink 1")
  tab.click(css("#square-0"))
  expect tab.color_at(css("#board > .painting"), 40.0, 40.0).r < 80 and bare.r > 200
  tab.click("Undo")
  expect tab.color_at(css("#board > .painting"), 40.0, 40.0) == bare
  expect tab.texts(css(".scoop")) == dealt
}

test "a scoop that moves up its tray keeps its own color" {
  tab = open_tab("/")
  teal = color_on(tab, "#scoop-1-0 canvas", 300, 300)
  tab.click(css("#scoop-1-0"))
  tab.click(css("#square-0"))
  rose = color_on(tab, "#scoop-1-0 canvas", 300, 300)
  expect teal.g > teal.r + 40 and rose.r > rose.g + 40
}

test "the line under the panel says what to do with a tray, a fired panel and a touch-up" {
  set_time_limit(120s)
  tab = open_game(Game(:lake, 2))
  lay(tab, 0, 1)
  tab.press("escape")
  expect tab.texts(css("#prompt")) == ["Pick the next scoop from your tray."]
  lay(tab, 1, 24)
  fire(tab)
  expect tab.texts(css("#prompt"))
    == ["Sell now, or risk one more firing. You may touch up one square first."]
  tab.click("plum 5")
  expect tab.texts(css("#prompt"))
    == ["Cover any square with plum 5. Its polish starts over, and its cracks stay."]
}

test "a saved panel shows its numbers, and a risk on each seam where they differ" {
  tab = open_game(game_with(panel_of(["rose1 rose1 amber6", "ink4"])))
  expect tab.texts(css(".expansion")) == ["1", "1", "6", "4"]
  expect tab.texts(css(".risk")) == ["50%", "30%"]
}

// Clearing a panel, to begin its order again.
import test_tabs { BrowserTab, css, open_tab, wait }
import ../../rules/game { Game }
import ../../rules/samples { full_game, rose_row }
import ../helpers/readings { color_on, money }
import ../helpers/setups { open_bench, open_game, plant }
import ../helpers/steps { choose_order, fire, lay, lay_fluxed, sell, start_over }

with test_tabs

fn scoops(tab: BrowserTab) -> List<Text> { tab.texts(css(".scoop")) }

test "starting over in the middle of a tray brings back the order and its twelve scoops" {
  set_time_limit(120s)
  tab = open_tab("/")
  choose_order(tab)
  dealt = scoops(tab)
  expect dealt.size == 12 and tab.is_disabled("Start over")
  for target in [css("#scoop-1-0"), css("#square-0"), "Start over"] { tab.click(target) }
  expect not tab.has_text(css("dialog.confirm"), "supplies")
  tab.click("Clear it")
  expect tab.texts(css("#order h2, #laid")) == ["Red Mesa", "0 of 24"] and scoops(tab) == dealt
  expect tab.count(css(".scoop[aria-pressed=true]")) == 0
  expect tab.is_disabled("Undo") and tab.is_disabled("Start over")
}

test "the same trays come back each time, through reloads, until another order is started" {
  set_time_limit(120s)
  tab = open_tab("/")
  choose_order(tab)
  dealt = scoops(tab)
  lay(tab, 0, 9)
  start_over(tab)
  expect scoops(tab) == dealt

  for target in ["#scoop-2-0", "#square-0", "#square-1"] { tab.click(css(target)) }
  tab.reload()
  start_over(tab)
  expect scoops(tab) == dealt
  tab.reload()
  expect scoops(tab) == dealt and tab.texts(css("#laid")) == ["0 of 24"]

  choose_order(tab)
  fresh = scoops(tab)
  lay(tab, 0, 1)
  start_over(tab)
  expect scoops(tab) == fresh and fresh != dealt
}

test "a fired and cracked panel starts over as it looked when it was new, and isn't sold" {
  set_time_limit(120s)
  game = full_game(firings: each(3, 7))
  expect game.panel.crack_count() > 0
  tab = open_game(Game(game.order, game.seed))
  new_page = tab.texts(css("main"))
  sketch = color_on(tab, "#board > .painting", 250, 150)

  plant(tab, game)
  expect tab.count(css("#offer, .log")) == 2
  expect color_on(tab, "#board > .painting", 250, 150) != sketch
  start_over(tab)
  expect tab.texts(css("main")) == new_page
  expect color_on(tab, "#board > .painting", 250, 150) == sketch
  expect tab.count(css("#offer, #outlook, #priced, .log, .expansion")) == 0
  expect tab.count(css("[aria-label='Not fired yet']")) == 7 and scoops(tab).size == 12
  tab.click("Gallery")
  expect tab.count(css(".story")) == 0 and money(tab) == ["$0 earned", "$0 to spend"]
}

test "supplies are lost, as the question says, and selling the new panel doesn't refund them" {
  set_time_limit(120s)
  tab = open_bench(game: Game(:lake, 77))
  dealt = scoops(tab)
  lay_fluxed(tab, 0, 2)
  tab.click("Start over")
  expect tab.has_text(css("dialog.confirm"), "The $15 that you spent on its supplies will be lost.")
  tab.click("Clear it")
  expect money(tab) + tab.texts(css("#next-price"))
    == ["$55 earned", "$40 to spend", "Next supply: $5"]
  expect scoops(tab) == dealt

  lay_fluxed(tab, 0, 1)
  start_over(tab)
  lay_fluxed(tab, 0, 1)
  lay(tab, 1, 4)
  fire(tab)
  price = sell(tab)
  tab.reload()
  expect tab.texts(css("#paid")) == ["${price}"]
  expect money(tab) == ["${55 + price} earned", "${30 + price} to spend"]
  expect tab.texts(css("#outcome span"))[0] == "Supplies $5"
}

test "declining leaves the panel, Undo and the stained scoop, whatever keys are pressed meanwhile" {
  set_time_limit(120s)
  is_by_escape = each(false, true)
  tab = open_bench()
  lay_fluxed(tab, 0, 2)
  for target in ["Stain ink", "Start over"] { tab.click(target) }
  for key in ["ctrl+z", "s", "x", "1"] { tab.press(key) }
  if is_by_escape { tab.press("escape") } else { tab.click("Keep working") }
  expect tab.count(css("dialog")) == 0
  expect tab.texts(css("#purse, .scoop[aria-pressed=true], #charge, #laid"))
    == ["$40 to spend", "6 ink", "Laying it will cost $15.", "2 of 24"]
  tab.click("Undo")
  expect money(tab) == ["$55 earned", "$50 to spend"]
}

test "a panel can't be started over while its firing is shown, or once it's sold" {
  set_time_limit(120s)
  tab = open_game(rose_row())
  tab.set_frame_rate(2)
  tab.click("Fire the kiln")
  expect tab.is_disabled("Start over")
  wait(5s)
  expect tab.is_enabled("Start over")
  tab.click("Sell")
  expect tab.is_disabled("Start over")
}

// Choosing stain and flux for a scoop.
import json
import test_tabs { BrowserTab, css, open_tab, role }
import ../../rules/game { Game, game_with }
import ../../rules/panel { Glass }
import ../../rules/samples { bench_game, panel_of, scoop_of }
import ../helpers/readings { color_on, money }
import ../helpers/setups { earlier_id, lose_sale, open_bench, plant, stored_save }
import ../helpers/steps { fire, lay, play_bench }

with test_tabs

fn prices(tab: BrowserTab) -> List<Text> { tab.texts(css("#purse, #next-price, #charge")) }

test "four scoops become rose 1 for $0, $5, $10 and $35, each paid as it's laid" {
  set_time_limit(120s)
  tab = open_bench()
  expect prices(tab) == ["$55 to spend", "Next supply: $5", "Pick up a scoop to treat it."]
  expect tab.count(css(".choice:enabled")) == 0
  lay(tab, 0, 1)
  expect prices(tab) == ["$55 to spend", "Next supply: $5", "Laying it untreated is free."]
  expect tab.texts(css(".stains [aria-pressed=true]")) == ["teal"]
  expect tab.texts(css(".stains [aria-pressed=false]:enabled")).sorted()
    == ["amber", "ink", "lemon", "plum", "rose"]
  expect tab.texts(css(".fluxes [aria-pressed=false]:enabled")) == ["2", "3", "4", "5", "6"]

  tab.click("Stain rose")
  expect prices(tab) == ["$55 to spend", "Next supply: $10", "Laying it will cost $5."]
  tab.click(css("#square-1"))
  expect prices(tab) == ["$50 to spend", "Next supply: $10", "Laying it untreated is free."]

  tab.hover(css("#square-2"))
  expect tab.texts(role(:group, "Seam B1–C1")) == ["50%"]
  tab.click("Flux 1")
  tab.hover(css("#square-2"))
  expect tab.count(css(".risk")) == 0 and tab.texts(css(".previewed")) == ["1"]
  tab.click(css("#square-2"))

  for target in ["Stain rose", "Flux 1"] { tab.click(target) }
  expect prices(tab) == ["$40 to spend", "Next supply: $25", "Laying it will cost $35."]
  tab.click(css("#square-3"))
  expect [0, 1, 2, 3].map(at => tab.name_of(css("#square-{at}")))
    == ["A1: rose 1", "B1: rose 1", "C1: rose 1", "D1: rose 1"]
  expect money(tab) == ["$55 earned", "$5 to spend"] and tab.is_disabled("Undo")

  tab.click(css("#scoop-0-0"))
  expect tab.texts(css("#next-price, #shortage"))
    == ["Next supply: $25", "You can't afford one with $5. Sell a panel to earn more."]
  expect tab.count(css(".choice[aria-pressed=false]:enabled")) == 0
}

test "the held scoop, its preview, the squares that light up and the advice show the treated glass" {
  tab = open_bench()
  tab.click(css("#scoop-0-3"))
  for target in ["Stain plum", "Flux 2"] { tab.click(target) }
  tab.hover(css("#square-0"))
  expect tab.texts(css(".tray.chosen .scoop")) == ["1 rose", "1 teal", "6 rose", "2 plum"]
  expect tab.has_text(css("#prompt"), "Lay plum 2 ") and tab.texts(css(".suits")) == ["plum"; 3]
  for canvas in ["#scoop-0-3 canvas", ".previewed canvas", ".stains [aria-pressed=true] canvas"] {
    plum = color_on(tab, canvas, 300, 300)
    expect plum.b > plum.g + 40 and plum.r > plum.g + 20
  }
}

test "Undo refunds what a scoop cost, and supplies don't change the trays that come" {
  set_time_limit(120s)
  tab = open_bench()
  dealt = tab.texts(css(".scoop"))
  play_bench(tab, 0, 3)
  tab.click("Undo")
  expect tab.name_of(css("#square-2")) == "C1: bare, wants rose"
  expect tab.texts(css(".scoop")) == ["6 rose", "5 teal"]
  expect prices(tab) == ["$50 to spend", "Next supply: $10", "Laying it untreated is free."]
  for _ in 0..2 { tab.click("Undo") }
  expect money(tab) == ["$55 earned", "$55 to spend"] and tab.texts(css(".scoop")) == dealt

  lay(tab, 0, 4)
  untreated = tab.texts(css(".scoop"))
  plant(tab, bench_game())
  play_bench(tab, 0, 4)
  expect untreated.size == 12 and tab.texts(css(".scoop")) == untreated
}

test "changing a choice is free, and putting the scoop down, picking another or reloading drops it" {
  set_time_limit(120s)
  tab = open_bench()
  teal_5 = css("#scoop-0-3")
  for target in [teal_5, "Stain ink", "Stain plum", "Flux 2"] { tab.click(target) }
  expect tab.texts(css("#charge")) == ["Laying it will cost $15."]
  tab.click("Stain teal")
  expect tab.texts(css("#charge")) == ["Laying it will cost $5."]

  for way in ["down", "another", "reload"] {
    tab.click("Flux 2")
    expect tab.name_of(teal_5) == "teal 2"
    match way {
      "down" => tab.press("escape")
      "another" => tab.click(css("#scoop-0-0"))
      else => tab.reload()
    }

    expect tab.name_of(teal_5) == "teal 5" and tab.name_of(css("#scoop-0-0")) == "rose 1"
    tab.click(teal_5)
    expect tab.name_of(teal_5) == "teal 5"
    expect prices(tab) == ["$55 to spend", "Next supply: $5", "Laying it untreated is free."]
  }
}

test "$14 pays for a stain but not a flux as well, and $15 pays for both" {
  earned = each(14, 15)
  tab = open_bench(earned: earned)
  for target in [css("#scoop-0-3"), "Stain ink"] { tab.click(target) }
  expect tab.is_enabled("Stain plum") and tab.is_enabled("Stain teal")
  if earned == 14 {
    expect tab.texts(css(".fluxes :enabled")) == ["5"]
    expect tab.texts(css("#shortage")) == ["You can't afford another with the $9 left."]
  } else {
    expect tab.count(css("#shortage")) == 0
    for target in ["Flux 2", css("#square-0")] { tab.click(target) }
    expect money(tab) == ["$15 earned", "$0 to spend"]
  }
}

test "choices that the purse can no longer pay for are dropped, and the scoop can still be laid" {
  tab = open_bench()
  for target in [css("#scoop-0-3"), "Stain ink", "Flux 2"] { tab.click(target) }
  lose_sale(tab, earlier_id)
  expect prices(tab) == ["$0 to spend", "Next supply: $5", "Laying it untreated is free."]
  tab.click(css("#square-0"))
  expect tab.name_of(css("#square-0")) == "A1: teal 5"
}

test "a new player sees the supplies and their price, and can choose none" {
  tab = open_tab("/")
  tab.click("rose 2")
  expect tab.texts(css("#purse, #next-price, #shortage")) == [
    "$0 to spend",
    "Next supply: $5",
    "You can't afford one with $0. Sell a panel to earn more.",
  ]
  expect tab.count(css(".choice")) == 12 and tab.texts(css(".choice:enabled")) == ["rose", "2"]
}

// A full panel of rose 3 that's been fired twice, and has used two supplies. A1 is a 6, and has
// cracked away from B1.
fn cracked_game() -> Game {
  var panel = panel_of(["rose3 rose3 rose3 rose3 rose3 rose3"; 4])
  panel.squares[0] = Glass(scoop_of("rose6"))
  panel.cracks[0] = true
  var game = game_with(panel, supplies_used: 2)
  expect game.fire() and game.fire()
  game
}

test "a treated touch-up heals no crack, has to be fired, and can be undone" {
  set_time_limit(120s)
  game = cracked_game()
  tray = game.trays.find_where(scoops => scoops[0].expansion == 6) else panic("no touch-up is a 6")
  tab = open_bench(earned: 115, game: game)
  expect money(tab)[1] == "$100 to spend"
  for target in [css("#scoop-{tray}-0"), "Flux 3", css("#square-0")] { tab.click(target) }
  expect tab.name_of(css("#square-0")) == "A1: {game.trays[tray][0].pigment.name} 3"
  expect money(tab)[1] == "$85 to spend" and tab.is_disabled("Sell")
  save = stored_save(tab)
  expect json.try_decode<Game>(save)?.panel.cracks[0] == true

  tab.click("Undo")
  expect tab.name_of(css("#square-0")) == "A1: rose 6"
  expect money(tab)[1] == "$100 to spend" and tab.is_enabled("Sell")
}

test "there are no trays and no supplies while there's nothing to draft" {
  set_time_limit(120s)
  tab = open_tab("/")
  lay(tab, 0, 24)
  expect tab.count(css(".tray, .supplies")) == 0
  fire(tab)
  expect tab.count(css(".tray, .supplies")) == 4
  tab.click("Sell")
  expect tab.count(css(".tray, .supplies")) == 0
}

// What earlier versions of the page saved still opens. Each file in older_saves/ was written by the
// page itself, and is named before_CHANGE.WHAT.json.
import json
import test_tabs { css, open_blank_tab, open_tab }
import ../../rules/game { Game }
import ../../rules/samples { rose_row, sale_for, treated_game }
import ../helpers/readings { in_gallery, money, says_sales_are_gone }
import ../helpers/setups {
  earlier_id, hang, lose_sale, open_game, plant_save, reload_with, sale_file, stored_save,
}
import ../helpers/steps { fire, lay, lay_fluxed, start_over }

with test_tabs

test "a game that an earlier version of the page saved is carried on" {
  tab = open_blank_tab()
  tab.store(:local, "game", json.encode(rose_row()))
  tab.visit("/")
  fire(tab)
  tab.reload()
  expect tab.texts(css(".firings .done")) == ["$55"]
}

// The page saved this when it still let all seven firings go on an unfinished panel.
const spent_game: Str = embed "older_saves/before_the_last_firing_waited.game.json"

test "a saved game that has spent seven firings on four squares still opens, and can be sold" {
  tab = open_tab("/")
  reload_with(tab, spent_game)
  expect [0, 7, 13, 14].map(at => tab.name_of(css("#square-{at}")))
    == ["A1: rose 2", "B2: teal 1", "B3: teal 1", "C3: plum 3"]
  expect tab.count(css(".expansion")) == 4
  expect tab.texts(css("#offer, #piece, #likeness")) == ["$29", "2 of 24", "59%"]
  expect tab.has_text(css("#prompt"), "It's time to sell.")
  expect not tab.has_text(css("main"), "waits for")
  tab.click("Sell")
  expect tab.texts(css("#earned, #paid")) == ["$29 earned", "$29"]
}

const game_before_supplies: Str = embed "older_saves/before_supplies.game.json"
const first_sale: [u8] = embed "older_saves/before_supplies.first_sale.json"
const second_sale: [u8] = embed "older_saves/before_supplies.second_sale.json"

test "a game and a gallery from before there were supplies open as having used none" {
  tab = open_tab("/")
  plant_save(tab, game_before_supplies, is_heard: false)
  tab.store_file(sale_file("1"), first_sale)
  tab.store_file(sale_file("2"), second_sale)
  tab.reload()
  expect money(tab) == ["$107 earned", "$107 to spend"]
  expect tab.texts(css("#order h2, #laid")) == ["Poppy Field", "1 of 24"]
  expect in_gallery(tab, ".story")
    == ["2 firings, 1 crack, sold for $52", "1 firing, 0 cracks, sold for $55"]
}

// This is a Red Mesa with two trays laid.
const game_before_starting_over: Str = embed "older_saves/before_starting_over.game.json"

test "an older save starts over by the keyboard alone, with the trays that it was first dealt" {
  set_time_limit(120s)
  tab = open_tab("/")
  reload_with(tab, game_before_starting_over)
  expect tab.texts(css("#laid")) == ["8 of 24"]
  for _ in 0..30 {
    if not tab.is_focused("Start over") { tab.press("tab") }
  }

  tab.press("enter")
  expect tab.is_focused("Keep working")
  for key in ["tab", "enter"] { tab.press(key) }
  expect tab.texts(css(".scoop")).chunks(4).map(tray => tray.join(", ")) == [
    "4 amber, 4 poppy, 2 teal, 3 amber",
    "5 poppy, 2 amber, 6 amber, 1 lemon",
    "5 amber, 3 lemon, 6 plum, 4 lemon",
  ]
  expect tab.is_focused(css("#square-0"))
  for key in ["3", "enter"] { tab.press(key) }
  expect tab.name_of(css("#square-0")) == "A1: amber 5"
}

test "an older save tells that sales are gone if the rest couldn't have paid for its supplies" {
  set_time_limit(120s)
  var game = treated_game()
  expect game.fire()
  save = json.encode(game).replace(`"order"`, `"scrapped":[{"seed":1,"dollars":30}],"order"`)
  left = each(0, 79, 80)
  tab = open_tab("/")
  if left > 0 { hang(tab, earlier_id, sale_for(left)) }
  reload_with(tab, save)
  expect says_sales_are_gone(tab) == (left < 80)
  expect tab.texts(css("#purse, #offer")) == ["$0 to spend", "$37"]
  tab.click("Sell")
  tab.reload()
  expect money(tab) == ["${left + 37} earned", "$37 to spend"]
}

// The page saved this after the steps in the second test below.
const save_with_lost_sales: Str = embed "older_saves/before_the_sweep.game_with_lost_sales.json"

test "a save that has written off two sales opens with no notice, and is exact once they're back" {
  set_time_limit(120s)
  tab = open_tab("/")
  reload_with(tab, save_with_lost_sales)
  expect tab.texts(css("#earned, #purse, #next-price, #laid"))
    == ["$0 earned", "$0 to spend", "Next supply: $20", "4 of 24"]
  expect not says_sales_are_gone(tab)
  hang(tab, "0", sale_for(100))
  hang(tab, "1", sale_for(60, supplies_used: 1))
  expect money(tab) == ["$160 earned", "$110 to spend"]
}

test "the page still writes that save as it did, so a tab that was left open can read it" {
  set_time_limit(120s)
  tab = open_game(Game(:lake, 77))
  hang(tab, "0", sale_for(100))
  hang(tab, "1", sale_for(60, supplies_used: 1))
  lay_fluxed(tab, 0, 2)
  start_over(tab)
  lay_fluxed(tab, 0, 3)
  expect money(tab) == ["$160 earned", "$110 to spend"]
  for seed in 0..2 { lose_sale(tab, "{seed}") }
  tab.reload()
  lay(tab, 3, 4)
  expect stored_save(tab) == save_with_lost_sales.trim()
}

// The page saved this on finding that one sale of $55 couldn't have paid for $80 of supplies.
const save_with_unnamed_loss: Str = embed "older_saves/before_the_sweep.game_with_unnamed_loss.json"

test "a loss that an older save couldn't name stays written off, with no second notice" {
  set_time_limit(120s)
  tab = open_tab("/")
  hang(tab, earlier_id, sale_for(55))
  reload_with(tab, save_with_unnamed_loss)
  expect money(tab) == ["$55 earned", "$0 to spend"] and not says_sales_are_gone(tab)
  lay(tab, 5, 6)
  expect stored_save(tab).ends_with(`"lost":{"unknown":0},"forgiven":25}`)
  hang(tab, "1000", sale_for(40))
  tab.reload()
  expect money(tab) == ["$95 earned", "$40 to spend"] and not says_sales_are_gone(tab)
}

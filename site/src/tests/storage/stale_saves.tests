// A sale is saved twice, with the game and in the gallery, and either can fall behind the other.
import json
import test_tabs { css, open_tab, wait }
import ../../rules/game { Game, Pick }
import ../../rules/samples { rose_row }
import ../helpers/readings { in_gallery }
import ../helpers/setups {
  open_game, plant, plant_save, reload_with, save_ahead_of_gallery, stored_save,
}
import ../helpers/steps { fire }

with test_tabs

test "a panel that hangs in the gallery can't be fired and sold over its first sale" {
  set_time_limit(120s)
  tab = open_game(rose_row())
  tab.set_frame_rate(2)
  fire(tab)
  unsold = stored_save(tab)
  tab.click("Sell")
  plant_save(tab, unsold)
  tab.reload()
  tab.press("f")
  wait(5s)
  if tab.count(css("button", text: "Sell")) > 0 { tab.click("Sell") }
  expect in_gallery(tab, ".story") == ["1 firing, 0 cracks, sold for $55"]
}

// A game after each of its moves: its scoops, and then its firings with a touch-up between them.
fn every_stage() -> List<Game> {
  var game = Game(:mesa, 5)
  var stages: List<Game> = [game]
  while game.lay(Pick { tray: 0, position: 0 }, stages.size % 24) or game.fire() {
    stages.push(game)
  }

  stages
}

test "whichever save of a sold game comes back, the page shows the sale that was made" {
  set_time_limit(120s)
  stages = every_stage()
  sold = stages.first_where(game => game.firings == 3) else panic("it's fired seven times")
  price = "${sold.offer().dollars}"
  tab = open_game(sold)
  glass = tab.texts(css(".expansion, .risk"))
  tab.click("Sell")
  tab.reload()
  for stage in stages {
    plant(tab, stage)
    expect tab.texts(css("#earned, #paid")) == ["{price} earned", price]
    expect tab.texts(css(".expansion, .risk")) == glass and tab.count(css("#fire, .scoop")) == 0
  }
}

test "a sale that never reached the gallery is put there when the page next opens" {
  set_time_limit(120s)
  var game = rose_row()
  expect game.fire() and game.sell() is not none
  tab = open_tab("/")
  reload_with(tab, json.encode(game))
  tab.click("Next order")
  tab.reload()
  expect in_gallery(tab, ".story") == ["1 firing, 0 cracks, sold for $55"]
}

test "a sale that comes back with a game doesn't replace the one that's in the gallery" {
  set_time_limit(120s)
  save = save_ahead_of_gallery()
  tab = open_tab("/", browser: "reopened")
  plant(tab, rose_row())
  fire(tab)
  fire(tab)
  tab.click("Sell")
  plant_save(tab, save, is_heard: false)
  for _ in 0..2 { tab.reload() }
  expect tab.texts(css("#earned, #order h2")) == ["$52 earned", "Poppy Field"]
}

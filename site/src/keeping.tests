// A sale is saved twice, with the game and in the gallery, and either save can fail by itself.
import json
import test_tabs { css, open_tab, wait }
import ./rules/game { Game, Pick }
import ./rules/samples { rose_row }
import ./tests/helpers/readings { in_gallery, money }
import ./tests/helpers/setups {
  is_filed, lose_sale, open_game, plant, plant_save, reload_with, sale_file, save_ahead_of_gallery,
  stored_save,
}
import ./tests/helpers/steps { fire, lay, sell }

with test_tabs

test "a panel that hangs in the gallery can't be fired and sold over its first sale" {
  set_time_limit(120s)
  tab = open_game(rose_row())
  tab.set_frame_rate(2)
  fire(tab)
  unsold = stored_save(tab)
  tab.click("Sell")
  plant_save(tab, unsold)
  tab.reload()
  tab.press("f")
  wait(5s)
  if tab.count(css("button", text: "Sell")) > 0 { tab.click("Sell") }
  expect in_gallery(tab, ".story") == ["1 firing, 0 cracks, sold for $55"]
}

// A game after each of its moves: its scoops, and then its firings with a touch-up between them.
fn every_stage() -> List<Game> {
  var game = Game(:mesa, 5)
  var stages: List<Game> = [game]
  while game.lay(Pick { tray: 0, position: 0 }, stages.size % 24) or game.fire() {
    stages.push(game)
  }

  stages
}

test "whichever save of a sold game comes back, the page shows the sale that was made" {
  set_time_limit(120s)
  stages = every_stage()
  sold = stages.first_where(game => game.firings == 3) else panic("it's fired seven times")
  price = "${sold.offer().dollars}"
  tab = open_game(sold)
  glass = tab.texts(css(".expansion, .risk"))
  tab.click("Sell")
  tab.reload()
  for stage in stages {
    plant(tab, stage)
    expect tab.texts(css("#earned, #paid")) == ["{price} earned", price]
    expect tab.texts(css(".expansion, .risk")) == glass and tab.count(css("#fire, .scoop")) == 0
  }
}

test "a sale that never reached the gallery is put there when the page next opens" {
  set_time_limit(120s)
  var game = rose_row()
  expect game.fire() and game.sell() is not none
  tab = open_tab("/")
  reload_with(tab, json.encode(game))
  tab.click("Next order")
  tab.reload()
  expect in_gallery(tab, ".story") == ["1 firing, 0 cracks, sold for $55"]
}

test "a sale that's made with the storage full is kept, however late there's room for it" {
  set_time_limit(120s)
  clicks: List<Text> = ["Sell", "Next order", css("#scoop-0-0"), css("#square-0")]
  room_after = each("Sell", "Next order", css("#square-0"))
  tab = open_game(rose_row())
  fire(tab)
  tab.set_storage_full(true)
  for target in clicks {
    tab.click(target)
    wait(12s)
    if target == room_after { tab.set_storage_full(false) }
  }

  wait(10s)
  tab.reload()
  expect in_gallery(tab, ".story") == ["1 firing, 0 cracks, sold for $55"]
}

test "the page says that a picture hangs in the gallery only if it was saved there" {
  is_full = each(false, true)
  tab = open_game(rose_row())
  fire(tab)
  tab.set_storage_full(is_full)
  tab.click("Sell")
  expect is_filed(tab, rose_row().id()) == not is_full
  expect tab.has_text(css("#prompt"), "hangs in your gallery") == not is_full
}

test "a reload that brings back the next order also brings back the sale before it" {
  set_time_limit(120s)
  is_from_book = each(false, true)
  tab = open_game(rose_row())
  fire(tab)
  tab.set_storage_full(true)
  tab.click("Sell")
  if is_from_book { tab.click("Orders") }
  tab.click(if is_from_book { "Start Red Mesa" } else { "Next order" })
  wait(6s)
  tab.set_storage_full(false)
  lay(tab, 0, 1)
  wait(1s)
  tab.reload()
  title = if is_from_book { "Red Mesa" } else { "Poppy Field" }
  expect tab.texts(css("#earned, #order h2, #laid")) == ["$55 earned", title, "1 of 24"]
  expect in_gallery(tab, ".story") == ["1 firing, 0 cracks, sold for $55"]
}

// The gallery is saved a moment after the game. So after each turn, another browser opens the worst
// that could be left: the game as it's saved now, and the gallery as it was before the last click.
test "whenever there's room and the page closes, the saved game comes back with every sale so far" {
  set_time_limit(120s)
  turns: List<List<Text>> = [
    ["Sell"],
    ["Next order"],
    [css("#scoop-0-0"), css("#square-0")],
    [css("#square-1"), css("#square-2"), css("#square-3"), css("#fire"), "Skip", "Sell"],
    ["Orders", "Start Red Mesa"],
  ]
  room_from = each(0..turns.size)
  tab = open_game(rose_row())
  fire(tab)
  reopened = open_tab("/", browser: "reopened")
  var sold: List<Text> = [], files: List<Text> = [sale_file(rose_row().id())], earned = 0
  for turn, clicks in turns {
    tab.set_storage_full(turn < room_from)
    last = clicks[clicks.size - 1]
    for target in clicks[..clicks.size - 1] { tab.click(target) }
    gallery = files.map(key => (key, tab.stored_file(key)?.body))
    if last == "Sell" {
      earned += sell(tab)
      sold.insert(0, "{tab.texts(css("#order h2"))[0]} ☆☆☆")
    } else {
      tab.click(last)
    }

    if turn >= room_from {
      save = stored_save(tab)
      files.push(sale_file(json.decode<Game>(save).id()))
      plant_save(reopened, save, is_heard: false)
      for key in files { reopened.store_file(key, none) }
      for (key, body) in gallery { reopened.store_file(key, body) }
      reopened.reload()
      expect reopened.texts(css("#order h2, #laid")) == tab.texts(css("#order h2, #laid"))
      expect money(reopened)[0] == "${earned} earned" and in_gallery(reopened, "h3") == sold
    }

    wait(6s)
  }
}

test "a sale that comes back while the storage is still full is shown, and goes with the next save" {
  set_time_limit(120s)
  save = save_ahead_of_gallery()
  tab = open_tab("/", browser: "reopened")
  plant_save(tab, save, is_heard: false)
  tab.set_storage_full(true)
  tab.reload()
  expect money(tab)[0] == "$55 earned" and in_gallery(tab, "h3") == ["Sunset Lake ☆☆☆"]
  wait(6s)
  expect not is_filed(tab, rose_row().id())
  tab.set_storage_full(false)
  lay(tab, 0, 1)
  lose_sale(tab, rose_row().id())
  tab.reload()
  expect tab.texts(css("#earned, #laid")) == ["$55 earned", "1 of 24"]
}

test "a sale that comes back with a game doesn't replace the one that's in the gallery" {
  set_time_limit(120s)
  save = save_ahead_of_gallery()
  tab = open_tab("/", browser: "reopened")
  plant(tab, rose_row())
  fire(tab)
  fire(tab)
  tab.click("Sell")
  plant_save(tab, save, is_heard: false)
  for _ in 0..2 { tab.reload() }
  expect tab.texts(css("#earned, #order h2")) == ["$52 earned", "Poppy Field"]
}

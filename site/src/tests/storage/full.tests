// While the storage is full, play goes on, no sale is lost, and a supply is paid for once.
import json
import test_tabs { css, open_tab, wait }
import ../../rules/game { Game }
import ../../rules/samples { bench_game, rose_row }
import ../helpers/readings { in_gallery, money }
import ../helpers/setups {
  is_filed, lose_sale, open_bench, open_game, plant_save, sale_file, save_ahead_of_gallery,
  stored_save,
}
import ../helpers/steps {
  fire, lay, lay_fluxed, play_bench, scrap, sell, sell_mesa_at_a_loss, start_over,
}

with test_tabs

test "the game goes on when the storage is full" {
  tab = open_tab("/")
  tab.set_storage_full(true)
  tab.click("rose 2")
  tab.click(css("#square-0"))
  tab.click(css("#square-1"))
  expect tab.texts(css(".expansion")) == ["2", "1"]
}

test "the kiln fires under a notice when the game can't be saved, and a reload takes that back" {
  tab = open_game(rose_row())
  expect not tab.has_text(css("body"), "saved")
  tab.set_storage_full(true)
  fire(tab)
  expect tab.texts(css("#offer")) == ["$55"] and tab.has_text(css("body"), "saved")
  tab.reload()
  expect tab.texts(css("#laid, .firings .done")) == ["6 of 24"]
}

test "a sale that's made with the storage full is kept, however late there's room for it" {
  set_time_limit(120s)
  clicks: List<Text> = ["Sell", "Next order", css("#scoop-0-0"), css("#square-0")]
  room_after = each("Sell", "Next order", css("#square-0"))
  tab = open_game(rose_row())
  fire(tab)
  tab.set_storage_full(true)
  for target in clicks {
    tab.click(target)
    wait(12s)
    if target == room_after { tab.set_storage_full(false) }
  }

  wait(10s)
  tab.reload()
  expect in_gallery(tab, ".story") == ["1 firing, 0 cracks, sold for $55"]
}

test "the page says that a picture hangs in the gallery only if it was saved there" {
  is_full = each(false, true)
  tab = open_game(rose_row())
  fire(tab)
  tab.set_storage_full(is_full)
  tab.click("Sell")
  expect is_filed(tab, rose_row().id()) == not is_full
  expect tab.has_text(css("#prompt"), "hangs in your gallery") == not is_full
}

test "a reload that brings back the next order also brings back the sale before it" {
  set_time_limit(120s)
  is_from_book = each(false, true)
  tab = open_game(rose_row())
  fire(tab)
  tab.set_storage_full(true)
  tab.click("Sell")
  if is_from_book { tab.click("Orders") }
  tab.click(if is_from_book { "Start Red Mesa" } else { "Next order" })
  wait(6s)
  tab.set_storage_full(false)
  lay(tab, 0, 1)
  wait(1s)
  tab.reload()
  title = if is_from_book { "Red Mesa" } else { "Poppy Field" }
  expect tab.texts(css("#earned, #order h2, #laid")) == ["$55 earned", title, "1 of 24"]
  expect in_gallery(tab, ".story") == ["1 firing, 0 cracks, sold for $55"]
}

// The gallery is saved a moment after the game. So after each turn, another browser opens the worst
// that could be left: the game as it's saved now, and the gallery as it was before the last click.
test "whenever there's room and the page closes, the saved game comes back with every sale so far" {
  set_time_limit(120s)
  turns: List<List<Text>> = [
    ["Sell"],
    ["Next order"],
    [css("#scoop-0-0"), css("#square-0")],
    [css("#square-1"), css("#square-2"), css("#square-3"), css("#fire"), "Skip", "Sell"],
    ["Orders", "Start Red Mesa"],
  ]
  room_from = each(0..turns.size)
  tab = open_game(rose_row())
  fire(tab)
  reopened = open_tab("/", browser: "reopened")
  var sold: List<Text> = [], files: List<Text> = [sale_file(rose_row().id())], earned = 0
  for turn, clicks in turns {
    tab.set_storage_full(turn < room_from)
    last = clicks[clicks.size - 1]
    for target in clicks[..clicks.size - 1] { tab.click(target) }
    gallery = files.map(key => (key, tab.stored_file(key)?.body))
    if last == "Sell" {
      earned += sell(tab)
      sold.insert(0, "{tab.texts(css("#order h2"))[0]} ☆☆☆")
    } else {
      tab.click(last)
    }

    if turn >= room_from {
      save = stored_save(tab)
      files.push(sale_file(json.decode<Game>(save).id()))
      plant_save(reopened, save, is_heard: false)
      for key in files { reopened.store_file(key, none) }
      for (key, body) in gallery { reopened.store_file(key, body) }
      reopened.reload()
      expect reopened.texts(css("#order h2, #laid")) == tab.texts(css("#order h2, #laid"))
      expect money(reopened)[0] == "${earned} earned" and in_gallery(reopened, "h3") == sold
    }

    wait(6s)
  }
}

test "a sale that comes back while the storage is still full is shown, and goes with the next save" {
  set_time_limit(120s)
  save = save_ahead_of_gallery()
  tab = open_tab("/", browser: "reopened")
  plant_save(tab, save, is_heard: false)
  tab.set_storage_full(true)
  tab.reload()
  expect money(tab)[0] == "$55 earned" and in_gallery(tab, "h3") == ["Sunset Lake ☆☆☆"]
  wait(6s)
  expect not is_filed(tab, rose_row().id())
  tab.set_storage_full(false)
  lay(tab, 0, 1)
  lose_sale(tab, rose_row().id())
  tab.reload()
  expect tab.texts(css("#earned, #laid")) == ["$55 earned", "1 of 24"]
}

test "after a sale with the storage full, the purse pays for just the supplies that come back" {
  set_time_limit(120s)
  has_room = each(false, true)
  tab = open_bench()
  play_bench(tab, 0, 2)
  tab.set_storage_full(true)
  play_bench(tab, 2, 4)
  fire(tab)
  tab.click("Sell")
  expect money(tab) == ["$92 earned", "$42 to spend"]
  tab.set_storage_full(not has_room)
  wait(6s)
  tab.reload()
  if has_room {
    expect money(tab) == ["$92 earned", "$42 to spend"]
    expect tab.texts(css("#outcome span")) == ["Supplies $50", "Loss $13"]
    expect in_gallery(tab, ".story")[0] == "1 firing, 0 cracks, sold for $37, supplies $50"
  } else {
    expect money(tab) + tab.texts(css("#laid")) == ["$55 earned", "$50 to spend", "2 of 24"]
  }
}

test "a scrapping that wasn't saved brings the panel back, and it's paid for once either way" {
  set_time_limit(120s)
  is_saved_later = each(false, true)
  tab = open_bench()
  play_bench(tab, 0, 3)
  tab.set_storage_full(true)
  scrap(tab)
  expect money(tab) == ["$55 earned", "$40 to spend"]
  tab.set_storage_full(false)
  if is_saved_later { lay(tab, 0, 1) }
  tab.reload()
  expect tab.texts(css("#purse, #laid"))
    == ["$40 to spend", if is_saved_later { "1 of 24" } else { "3 of 24" }]
}

test "if starting over wasn't saved, the old panel comes back beside the new one's sale, paid once" {
  set_time_limit(120s)
  tab = open_bench(game: Game(:lake, 77))
  dealt = tab.texts(css(".scoop"))
  lay_fluxed(tab, 0, 2)
  tab.set_storage_full(true)
  start_over(tab)
  lay(tab, 0, 4)
  fire(tab)
  price = sell(tab)
  sums = ["${55 + price} earned", "${40 + price} to spend"]
  tab.set_storage_full(false)
  wait(6s)
  tab.reload()
  expect money(tab) == sums and tab.texts(css("#laid")) == ["2 of 24"]
  start_over(tab)
  expect money(tab) == sums and tab.texts(css(".scoop")) == dealt
}

test "a saved panel whose refund was spent on a later sale comes back only if it can be paid for" {
  set_time_limit(120s)
  earned = each(50, 65)
  tab = open_bench(earned: earned)
  play_bench(tab, 0, 3)
  tab.set_storage_full(true)
  for _ in 0..2 { tab.click("Undo") }
  price = sell_mesa_at_a_loss(tab)
  tab.set_storage_full(false)
  wait(6s)
  tab.reload()
  expect tab.texts(css("#earned, #purse, #laid")) == [
    "${earned + price} earned",
    "${price} to spend",
    if earned == 50 { "0 of 24" } else { "3 of 24" },
  ]

  lay(tab, 8, 9)
  tab.reload()
  expect tab.texts(css("#purse, #laid"))
    == ["${price} to spend", if earned == 50 { "1 of 24" } else { "4 of 24" }]
}

test "a panel that was paid for by a sale that the gallery has yet to get comes back with it" {
  set_time_limit(120s)
  tab = open_bench(earned: 50)
  tab.set_storage_full(true)
  play_bench(tab, 0, 4)
  fire(tab)
  for target in ["Sell", "Next order", css("#scoop-0-0")] { tab.click(target) }
  tab.press("x")
  tab.set_storage_full(false)
  tab.click(css("#square-0"))
  tab.set_storage_full(true)
  lose_sale(tab, bench_game().id())
  tab.reload()
  expect tab.texts(css("#earned, #purse, #laid")) == ["$87 earned", "$32 to spend", "1 of 24"]
}

// Tabs share one game. One that's behind follows it, and never saves over it.
import test_tabs { BrowserTab, css, open_tab }
import ../../paint/edges
import ../../rules/game { Game }
import ../../rules/grid { seam_count }
import ../../rules/samples { full_game, rose_row }
import ../helpers/readings { color_on, game_shown, money }
import ../helpers/setups { open_bench, open_game, plant }
import ../helpers/steps { fire, lay, lay_fluxed, scrap, sell, start_over }

with test_tabs

test "two tabs play the same game, and Undo can't erase the other's move" {
  (first, second) = (open_tab("/"), open_tab("/"))
  first.click(css("#scoop-0-0"))
  second.click(css("#scoop-2-3"))
  first.click(css("#square-0"))
  expect second.count(css(".scoop[aria-pressed=true]")) == 0
  second.click(css("#scoop-0-0"))
  second.click(css("#square-1"))
  expect first.count(css(".expansion")) == 2 and first.is_disabled("Undo")
}

test "each tab shows or hides its own numbers, but muting one mutes both" {
  set_time_limit(120s)
  (first, second) = (open_tab("/"), open_tab("/"))
  lay(first, 0, 4)
  fire(first)
  for shown_in_first in [0, 4, 0] {
    expect [first, second].map(tab => tab.texts(css(".expansion")).size) == [shown_in_first, 4]
    first.press("n")
  }

  expect second.is_visible("Mute")
  first.click("Mute")
  expect second.is_visible("Unmute")
}

test "a second tab follows a panel that's started over" {
  set_time_limit(120s)
  first = open_game(full_game(firings: 1))
  second = open_tab("/")
  start_over(first)
  dealt = Game(:lake, 3).trays.flat_map(tray => tray)
  for tab in [first, second] {
    expect tab.texts(css("#order h2, #laid")) == ["Sunset Lake", "0 of 24"]
    expect tab.texts(css(".scoop")) == dealt.map(scoop => "{scoop.expansion} {scoop.pigment.name}")
  }
}

// How strongly the gold line, or the shade outside it, covers each seam.
fn gold_line(tab: BrowserTab) -> List<Int> {
  List.filled_by(seam_count, seam => {
    (x, y) = edges.crack_line(seam)[3]
    color_on(tab, "#priced", x, y).a
  })
}

test "a tab whose firing wasn't saved shows the one that another tab saves, with its gold line" {
  set_time_limit(120s)
  (has_flux, is_skipped) = each((true, true), (false, true), (false, false))
  first = open_bench()
  lay(first, 0, 4)
  fire(first)
  second = open_tab("/")
  first.set_storage_full(true)
  if has_flux { lay_fluxed(first, 4, 5) } else { lay(first, 4, 5) }
  lay(first, 5, 12)
  first.click(css("#fire"))
  if is_skipped { first.click("Skip") }
  first.set_storage_full(false)
  fire(second)
  expect first.count(css(".die")) == 0
  expect game_shown(first) == game_shown(second) and money(first) == money(second)
  expect first.count(css(".expansion")) == 4
  expect gold_line(first) == gold_line(second)
  expect first.is_disabled("Undo") and second.is_disabled("Undo")
}

test "after a failed save, Undo can't erase what another tab has played" {
  set_time_limit(120s)
  (first, second) = (open_tab("/"), open_tab("/"))
  lay(first, 0, 1)
  first.set_storage_full(true)
  lay(first, 1, 2)
  first.set_storage_full(false)
  lay(second, 1, 6)
  first.press("ctrl+z")
  expect first.texts(css("#laid")) + second.texts(css("#laid")) == ["6 of 24", "6 of 24"]
}

test "a tab that didn't hear of a saved move shows it, in place of its own next move" {
  set_time_limit(120s)
  (has_failed, target) = each((true, css("#fire")), (false, css("#fire")), (false, "Sell"))
  tab = open_game(rose_row())
  tab.set_storage_full(has_failed)
  fire(tab)
  tab.set_storage_full(false)
  plant(tab, full_game(), is_heard: false)
  tab.click(target)
  expect tab.texts(css("#earned, #laid")) == ["$0 earned", "24 of 24"]
  tab.reload()
  expect tab.texts(css("#earned, #laid")) == ["$0 earned", "24 of 24"]
}

type Move = scoop | flux | undo | firing | sale | new_order | starting_over

fn lay_one(tab: BrowserTab, has_flux: Bool = false) {
  if tab.count(css("#paid")) > 0 { tab.click("Next order") }
  square = tab.count(css(".square")) - tab.count(css(".square[aria-label*=bare]"))
  if has_flux { lay_fluxed(tab, square, square + 1) } else { lay(tab, square, square + 1) }
}

// Plays until the move has been made, and returns what that earned.
fn play(tab: BrowserTab, move: Move) -> Int {
  lay_one(tab, has_flux: move == :flux)
  match move {
    :scoop | :flux => {}
    :undo => tab.press("ctrl+z")
    :firing | :sale => {
      while tab.count(css("#fire:enabled")) == 0 { lay_one(tab) }
      fire(tab)
    }
    :new_order | :starting_over => {
      if tab.count(css("#paid")) > 0 { lay_one(tab) }
      if move == :starting_over { start_over(tab) } else { scrap(tab) }
    }
  }

  if move == :sale { sell(tab) } else { 0 }
}

// The tabs take turns to make a move that can't be saved, after which the other saves one.
test "whatever two tabs play, a saved move leaves both with one game and every sale" {
  set_time_limit(240s)
  unsaved = each(Move.all)
  var earned = 200
  tabs = [open_bench(earned: earned), open_tab("/")]
  for turn, saved in Move.all {
    (behind, ahead) = (tabs[turn % 2], tabs[1 - turn % 2])
    behind.set_storage_full(true)
    earned += play(behind, unsaved)
    behind.set_storage_full(false)
    earned += play(ahead, saved)
    expect game_shown(behind) == game_shown(ahead) and money(behind) == money(ahead)
    expect behind.is_disabled("Undo")
    expect money(ahead)[0] == "${earned} earned"
  }

  shown = game_shown(tabs[0]) + money(tabs[0])
  third = open_tab("/")
  expect game_shown(third) + money(third) == shown
}

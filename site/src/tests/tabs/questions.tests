// The questions about scrapping and starting over, while another tab plays the same game.
import test_tabs { BrowserTab, css, open_tab }
import ../../rules/samples { full_game, rose_row }
import ../helpers/setups { open_bench, open_game, plant }
import ../helpers/steps { lay, lay_fluxed, scrap, start_over }

with test_tabs

// `next_title` is the order that a yes leaves in place of Sunset Lake.
table Question  | button: Str      | yes: Str   | next_title: Str {
  scrapping     | "Start Red Mesa" | "Scrap it" | "Red Mesa"
  starting_over | "Start over"     | "Clear it" | "Sunset Lake"
}

fn ask(tab: BrowserTab, question: Question) {
  if question == :scrapping { tab.click("Orders") }
  tab.click(question.button)
  expect tab.count(css("dialog.confirm")) == 1
}

// The order book stays open behind its question.
fn is_withdrawn(tab: BrowserTab, question: Question) -> Bool {
  tab.count(css("dialog.confirm")) == 0
    and tab.count(css("dialog")) == if question == :scrapping { 1 } else { 0 }
}

test "either question goes, and starts nothing, once another tab has sold the panel" {
  set_time_limit(120s)
  question = each(Question.all)
  first = open_game(full_game(firings: 1))
  second = open_tab("/")
  ask(first, question)
  second.click("Sell")
  expect is_withdrawn(first, question) and second.count(css("dialog")) == 0
  for tab in [first, second] {
    expect tab.texts(css("#order h2, #paid")) == ["Sunset Lake", "$176"]
  }

  second.click("Next order")
  lay(second, 0, 6)
  for tab in [first, second] {
    expect tab.texts(css("#order h2, #laid")) == ["Poppy Field", "6 of 24"]
    expect tab.count(css("dialog.confirm")) == 0
  }
}

test "either question keeps up with what another tab spends, and all of that is lost once" {
  set_time_limit(120s)
  question = each(Question.all)
  first = open_bench()
  second = open_tab("/")
  lay(first, 0, 1)
  ask(first, question)
  expect not first.has_text(css("dialog.confirm"), "supplies")
  lay_fluxed(second, 1, 2)
  expect first.has_text(css("dialog.confirm"), "The $5 that")
  lay_fluxed(second, 2, 3)
  expect first.has_text(css("dialog.confirm"), "The $15 that")
  lay(second, 3, 5)
  expect second.is_enabled("Undo")
  first.click(question.yes)
  for tab in [first, second] {
    expect tab.texts(css("#purse, #order h2, #laid"))
      == ["$40 to spend", question.next_title, "0 of 24"]
    expect tab.is_disabled("Undo") and tab.count(css("dialog")) == 0
  }
}

type Clearing = by_starting_over | by_scrapping | by_undo

test "neither question passes to the glass that another tab lays in its panel's place" {
  set_time_limit(120s)
  (question, clearing) = (each(Question.all), each(Clearing.all))
  (first, second) = (open_tab("/"), open_tab("/"))
  lay(second, 0, 1)
  ask(first, question)
  match clearing {
    :by_starting_over => start_over(second)
    :by_scrapping => scrap(second, title: "Sunset Lake")
    :by_undo => second.click("Undo")
  }

  lay(second, 0, 2)
  expect is_withdrawn(first, question)
  expect first.texts(css("#order h2, #laid")) == ["Sunset Lake", "2 of 24"]
  for target in [question.button, question.yes] { first.click(target) }
  expect second.texts(css("#order h2, #laid")) == [question.next_title, "0 of 24"]
}

test "a yes to either does nothing in a tab that hasn't heard that its panel was replaced" {
  question = each(Question.all)
  tab = open_game(rose_row())
  ask(tab, question)
  plant(tab, full_game(), is_heard: false)
  tab.click(question.yes)
  expect is_withdrawn(tab, question)
  expect tab.texts(css("#order h2, #laid")) == ["Sunset Lake", "24 of 24"]
}

test "the question about scrapping goes with its panel even while that panel's firing is being shown" {
  set_time_limit(120s)
  is_sold = each(false, true)
  first = open_game(rose_row())
  second = open_tab("/")
  first.click("Fire the kiln")
  ask(first, :scrapping)
  if is_sold { second.click("Sell") } else { scrap(second) }
  expect first.count(css("dialog.confirm")) == 0
}

test "the question about starting over outlasts another tab's firing, and a yes stops its show" {
  set_time_limit(120s)
  first = open_bench()
  second = open_tab("/")
  lay(first, 0, 4)
  first.click("Start over")
  second.click("Fire the kiln")
  expect first.is_visible("Clear it") and second.count(css(".die")) == 2
  first.click("Clear it")
  for tab in [first, second] {
    expect tab.texts(css("#laid")) == ["0 of 24"] and tab.count(css(".die")) == 0
  }
}

test "a tab whose save is failing can't start over a panel that another tab has replaced" {
  set_time_limit(120s)
  (first, second) = (open_tab("/"), open_tab("/"))
  lay(first, 0, 1)
  first.set_storage_full(true)
  lay(first, 1, 2)
  first.set_storage_full(false)
  first.click("Start over")
  lay(second, 9, 10)
  expect first.count(css("dialog")) == 1
  scrap(second)
  expect first.count(css("dialog")) == 0 and first.is_disabled("Start over")
  lay(first, 2, 3)
  for tab in [first, second] {
    expect tab.texts(css("#order h2, #laid")) == ["Red Mesa", "1 of 24"]
    expect tab.is_enabled("Start over")
  }
}

test "a panel that was never saved can be started over, until another tab saves an older one" {
  set_time_limit(120s)
  (first, second) = (open_tab("/"), open_tab("/"))
  lay(first, 0, 1)
  first.set_storage_full(true)
  scrap(first)
  dealt = first.texts(css(".scoop"))
  lay(first, 0, 1)
  start_over(first)
  expect first.texts(css(".scoop")) == dealt
  lay(first, 0, 1)
  first.click("Start over")
  first.set_storage_full(false)
  lay(second, 1, 2)
  expect first.count(css("dialog")) == 0
  for tab in [first, second] {
    expect tab.texts(css("#order h2, #laid")) == ["Sunset Lake", "2 of 24"]
  }
}

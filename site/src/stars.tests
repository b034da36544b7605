// Color alone can't tell an earned star, since forced colors take that away.
import test_tabs { css }
import ./page_helpers { full_game, open_game }

with test_tabs

test "an offer's earned stars are solid, and the rest are hollow" {
  (firings, offer, stars) = each((1, "$176", "☆☆☆"), (3, "$274", "★☆☆"))
  tab = open_game(full_game(firings: firings))
  expect tab.texts(css("#offer")) == [offer] and tab.texts(css(".stars")) == [stars]
}

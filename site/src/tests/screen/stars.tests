// Color alone can't tell an earned star, since forced colors take that away.
import test_tabs { css, wait }
import ../../rules/samples { full_game, sale_for }
import ../helpers/setups { hang, open_game }

with test_tabs

test "an offer's earned stars are solid, and the rest are hollow" {
  (firings, offer, stars) = each((1, "$176", "☆☆☆"), (3, "$274", "★☆☆"))
  tab = open_game(full_game(firings: firings))
  expect tab.texts(css("#offer")) == [offer] and tab.texts(css(".stars")) == [stars]
}

test "wherever a price has stars, their shapes say how many it has earned" {
  set_time_limit(120s)
  sold = full_game(firings: 3)
  tab = open_game(sold)
  tab.click("Sell")
  expect tab.texts(css(".stars")) == ["★☆☆"]
  tab.click("Next order")
  wait(6s)

  prices = [0, 67, 199, 200, 319, 320, 439, 440]
  shapes = ["☆☆☆", "☆☆☆", "☆☆☆", "★☆☆", "★☆☆", "★★☆", "★★☆", "★★★"]
  for popup in ["Gallery", "Orders"] {
    tab.click(popup)
    for at, dollars in prices {
      hang(tab, sold.id(), sale_for(dollars))
      expect tab.texts(css("dialog .stars"))[0] == shapes[at]
    }

    tab.click("Close")
  }
}

// Checks the saved game's books against the gallery, which the browser can lose without it.
import ./ledger
import ./rules/purse
import ./save

// Whether the ledger has every sale that it's going to, so that any other is gone.
pub live has_all_sales = ledger.is_read
  and (save.contents?.unfiled_sales.keys() else []).all(key => ledger.profits.has(key))

pub live books = if @has_all_sales {
  purse.audited(ledger.profits, ledger.unreadable, save.books, save.game)
} else {
  save.books
}

var lost_before_this_visit = save.books.lost.size
pub live newly_lost = @books.lost.size - @lost_before_this_visit

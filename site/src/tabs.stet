// Following the moves that other tabs save. save.stet calls these when it hears of one.
import ./bench
import ./gallery
import ./hand
import ./history
import ./playback
import ./save

// Whether this tab had already shown the last move that was saved.
pub type Standing = was_up_to_date | was_behind

// Takes in any move that another tab has saved.
pub fn catch_up() -> ignorable Standing {
  if not save.has_failed {
    shown = copy save.contents
    save.read_again()
    return if save.contents == shown { :was_up_to_date } else { :was_behind }
  }

  var theirs = save.written_since_failure() else return :was_up_to_date

  // This tab's unsaved moves give way, but its sales stand.
  for id, entry in gallery.unfiled { _ = theirs.unfiled_sales.get_or_insert(id, entry) }
  save.write(theirs)
  follow()
  :was_behind
}

// Drops whatever belonged to the game that another tab's has replaced.
pub fn follow() {
  history.forget()
  hand.put_down()
  if playback.firing?.after.panel != bench.game.panel { playback.skip_to_end() }
}

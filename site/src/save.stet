// The saved game: its format, and where it's kept.
import format { Flat }
import json { Json }
import storage
import ./gallery
import ./rules/game { Game, fresh_seed }
import ./rules/purse { PastPanels }
import ./tabs

// The gallery is saved apart from the game, and may fall behind. So the sales that it may lack go
// in the same write as the game, which then can't come back without them. A plain Game, as earlier
// versions of the page saved it, reads as a Save with no such sales.
pub data Save is Json {
  game: Flat<Game>,
  unfiled_sales: Map<Text, gallery.Entry> = Map(),
  // A panel's bill is added in the write that replaces its game, so one or the other is always
  // kept.
  books: Flat<PastPanels> = Flat(PastPanels {}),
}

pub const storage_key = "game"

// A browser that's killed can lose a minute of saves from any area but this one.
live slot = storage.slot<Save?>(storage_key, none, area: :unsent, on.outside_change: tabs.follow())

// Earlier versions of the page kept the game here. It's only read.
live older_slot = storage.slot<Game?>(storage_key, none)

// This stands in until a new player's first move.
var unsaved_game = Game(:lake, fresh_seed())

// The last save that this tab has made or heard of, even if the storage refused it.
pub live contents = @slot.value
pub live has_failed = @slot.has_failed

// These have yet to be checked against the gallery.
pub live game = @contents?.game.value else @older_slot.value else @unsaved_game
pub live past_panels = @contents?.books.value else PastPanels {}

// What the storage held when this tab's save last failed.
var stored_at_failure: Text? = none

pub fn write(take save: Save) {
  @slot.set(save)
  if @has_failed { @stored_at_failure = Storage.get(:unsent, storage_key) }
}

pub fn read_again() { @slot.read_again() }

// What another tab has saved since this one's save failed.
pub fn written_since_failure() -> Save? {
  text = try Storage.get(:unsent, storage_key)
  if text == @stored_at_failure { none } else { json.try_decode<Save>(text) }
}

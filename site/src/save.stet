// Where the game is saved, and what's there.
import json
import storage
import ./rules/game { Game, fresh_seed }
import ./rules/purse { PastPanels }
import ./save_format { Save }
import ./tabs

const storage_key = "game"

// A browser that's killed can lose a minute of saves from any area but this one.
live slot = storage.slot<Save?>(storage_key, none, area: :unsent, on.outside_change: tabs.follow())

// The slot hears no other tab while its own save is failing, so this listens by itself.
live other_tabs = storage.watch(storage_key, on.outside_change: tabs.catch_up())

// Earlier versions of the page kept the game here. It's only read.
live older_slot = storage.slot<Game?>(storage_key, none)

// This stands in until a new player's first move.
var unsaved_game = Game(:lake, fresh_seed())

// The last save that this tab has made or heard of, even if the storage refused it.
pub live contents = @slot.value
pub live has_failed = @slot.has_failed

// These have yet to be checked against the gallery. A move uses bench.game and audit.past_panels.
pub live game = @contents?.game.value else @older_slot.value else @unsaved_game
pub live past_panels = @contents?.past_panels() else PastPanels {}

// What the storage held when this tab's save last failed.
var stored_at_failure: Text? = none

pub fn write(take save: Save) {
  @slot.set(save)
  if @has_failed { @stored_at_failure = Storage.get(:unsent, storage_key) }
}

pub fn read_again() { @slot.read_again() }

// What another tab has saved since this one's save failed.
pub fn written_since_failure() -> Save? {
  text = try Storage.get(:unsent, storage_key)
  if text == @stored_at_failure { none } else { json.try_decode<Save>(text) }
}

// The earlier games that Undo can go back to. Each tab has its own, and a reload forgets them.
import extra/undo
import ./rules/game { Game }

var earlier = undo.History<Game>.new()

pub live can_undo = @earlier.can_undo()

pub fn record(game: Game) { @earlier.record(game) }

// Returns false if there's nothing to go back to.
pub fn step_back(edit game: Game) -> Bool { @earlier.undo(edit game) }

pub fn forget() { @earlier.clear() }

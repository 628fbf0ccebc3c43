// The earlier days that Undo can go back to.
import extra/undo
import ./game { Game }

var steps = undo.History<Game>.new()

pub live can_undo = @steps.can_undo()

pub fn record(before: Game) { @steps.record(before) }

pub fn clear() { @steps.clear() }

// Removes the latest step, and returns the day as it was before that.
pub fn step_back(day: Game) -> Game? {
  claim if result is some(earlier) { game.keeps_rolls(day, earlier) }

  var earlier = copy day
  if not @steps.undo(edit earlier) { return none }

  // Each roll clears the history, but no proof can see inside that.
  if not earlier.keeps_rolls_of(day) { panic("Undo would take back a roll") }
  earlier
}

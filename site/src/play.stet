// The game that's being played, and everything that changes it.
import extra/undo
import ./game { Game }
import ./hands
import ./rope { Move }

pub var day = Game([7, 6, 9, 6, 11, 8, 10])
var history = undo.History<Game>.new()

pub live can_undo = @history.can_undo()

pub fn make(move: Move) {
  next = @day.after(move)
  @history.record(@day)
  go_to(next)
}

pub fn take_back() {
  var earlier = copy @day
  if @history.undo(edit earlier) { go_to(earlier) }
}

fn go_to(next: Game) {
  @day = next
  hands.let_go()
}

// The game that's being played, and everything that changes it.
import ./game { Game }
import ./rope { Move }

pub var day = Game([7, 6, 9, 6, 11, 8, 10])

pub fn make(move: Move) { @day.make(move) }

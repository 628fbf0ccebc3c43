// The three tools, and which move each makes at a place on the rope.
import ./rope { Move, Sides }

pub table Tool | label: Str | hint: Str {
  split        | "Split"    | "Press a rope to split it there. Press a die to put it in the thread, or take it out."
  twist        | "Twist"    | "Press two ropes to join them. One thick strand spreads wider."
  trim         | "Trim"     | "Press a rope to cut off its end. It costs no split, but the end is lost."
}

// A place on the rope, after `cut` of a strand's sides.
pub data Spot { index: Int, cut: Int }

// Moves a cut in from the strand's ends, so that a press near one still makes a legal move. A
// strand that's too fine for the tool has no legal cut, and the rules refuse the one that this
// returns.
pub fn Tool.nearest_cut(self, sides: Sides, wanted: Int) -> Int {
  // A cut that's legal stays where it was asked for, and any other goes to the nearer end.
  claim if self == :split and sides >= 4 { result == wanted.clamp(2, sides - 2) }
  claim if self == :trim and sides >= 3 { result == wanted.clamp(2, sides - 1) }

  last = if self == :split { sides - rope.fewest_sides } else { sides - 1 }
  max(rope.fewest_sides, min(wanted, last))
}

expect [0, 5, 9].map(cut => Tool.split.nearest_cut(9, cut)) == [2, 5, 7]
expect [0, 5, 9].map(cut => Tool.trim.nearest_cut(9, cut)) == [2, 5, 8]

// A twist makes no move until another strand is `held`.
pub fn Tool.move_at(self, spot: Spot, held: Int?) -> Move? {
  match self {
    :split => Move.split(spot.index, spot.cut)
    :trim => Move.trim(spot.index, spot.cut)
    :twist => if held == spot.index { none } else { Move.twist(try held, spot.index) }
  }
}

expect Tool.split.move_at(Spot { index: 1, cut: 7 }, none) == Move.split(1, 7)
expect Tool.trim.move_at(Spot { index: 1, cut: 7 }, none) == Move.trim(1, 7)

expect [none, 1, 3].map(held => Tool.twist.move_at(Spot { index: 1, cut: 7 }, held))
  == [none, none, Move.twist(3, 1)]

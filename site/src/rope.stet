// The giant's rope is a list of strands, each of which is a die. This has the ways to rework it.
import json { Json }

pub const fewest_sides = 2
pub const most_sides = 20

pub type Sides = Int where fewest_sides <= it <= most_sides

// The strands that are picked make up the thread, which is what gets rolled.
pub data Strand { sides: Sides, is_picked: Bool = false }
Strand is Json

// Strands are named by their positions in the rope.
pub type Move =
  | toggle(index: Int)
  | split(index: Int, first_sides: Int)
  | trim(index: Int, kept_sides: Int)
  | twist(index: Int, other: Int)

pub fn total_sides(strands: [Strand]) -> Int { strands.sum(strand => strand.sides) }

pub fn thread(strands: [Strand]) -> List<Sides> {
  strands.filter(strand => strand.is_picked).map(strand => strand.sides)
}

pub fn spare(strands: [Strand]) -> List<Strand> { strands.filter(strand => not strand.is_picked) }

pub proof fn thread_and_spare_are_all(strands: [Strand]) {
  claim thread(strands).sum() + total_sides(spare(strands)) == total_sides(strands)

  if strands.size > 0 { thread_and_spare_are_all(strands[..strands.size - 1]) }
}

// Returns the rope as the move would leave it, or none if the move can't be made.
pub fn reworked(strands: [Strand], move: Move) -> List<Strand>? {
  claim if result is some(after) {
    match move {
      :trim(_, _) => total_sides(after) < total_sides(strands)
      else => total_sides(after) == total_sides(strands)
    }
  }

  match move {
    :toggle(index) => toggled(strands, index)
    :split(index, first_sides) => split(strands, index, first_sides)
    :trim(index, kept_sides) => trimmed(strands, index, kept_sides)
    :twist(index, other) => twisted(strands, min(index, other), max(index, other))
  }
}

fn toggled(strands: [Strand], index: Int) -> List<Strand>? {
  strand = try strands.get(index)
  replaced(strands, index, [Strand { ..strand, is_picked: not strand.is_picked }])
}

fn split(strands: [Strand], index: Int, first_sides: Int) -> List<Strand>? {
  claim (result is not none)
    == (0 <= index < strands.size and 2 <= first_sides <= strands[index].sides - 2)
  claim if result is some(after) { after.size == strands.size + 1 }

  strand = try strands.get(index)
  first = try Sides.of(first_sides)
  second = try Sides.of(strand.sides - first)
  replaced(strands, index, [Strand { ..strand, sides: first }, Strand { ..strand, sides: second }])
}

fn trimmed(strands: [Strand], index: Int, kept_sides: Int) -> List<Strand>? {
  claim (result is not none)
    == (0 <= index < strands.size and 2 <= kept_sides < strands[index].sides)

  strand = try strands.get(index)
  if kept_sides >= strand.sides { return none }
  replaced(strands, index, [Strand { ..strand, sides: try Sides.of(kept_sides) }])
}

// The new strand takes the earlier one's place, and is in the thread if either of them was.
fn twisted(strands: [Strand], earlier: Int, later: Int) -> List<Strand>? {
  claim (result is not none)
    == (0 <= earlier < later < strands.size and strands[earlier].sides + strands[later].sides <= 20)
  claim if result is some(after) { after.size == strands.size - 1 }

  if earlier >= later { return none }
  first = try strands.get(earlier)
  second = try strands.get(later)
  sides = try Sides.of(first.sides + second.sides)
  joined = Strand { sides, is_picked: first.is_picked or second.is_picked }
  replaced(replaced(strands, later, []), earlier, [joined])
}

fn replaced(strands: [Strand], index: Int, pieces: [Strand]) -> List<Strand> {
  require 0 <= index < strands.size

  strands[..index] + pieces + strands[index + 1..]
}

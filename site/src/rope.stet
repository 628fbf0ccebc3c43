// The giant's rope is a list of strands, each of which is a die. This has the ways to rework it.
import json { Json }

pub const fewest_sides = 2
pub const most_sides = 20

pub type Sides = Int where fewest_sides <= it <= most_sides

// The strands that are picked make up the thread, which is what gets rolled.
pub data Strand { sides: Sides, is_picked: Bool = false }
Strand is Json

// Strands are named by their positions in the rope.
pub type Move =
  | toggle(index: Int)
  | split(index: Int, first_sides: Int)
  | trim(index: Int, kept_sides: Int)
  | twist(index: Int, other: Int)

pub fn total_sides(strands: [Strand]) -> Int { strands.sum(strand => strand.sides) }

pub fn thread(strands: [Strand]) -> List<Sides> {
  strands.filter(strand => strand.is_picked).map(strand => strand.sides)
}

pub fn spare(strands: [Strand]) -> List<Strand> { strands.filter(strand => not strand.is_picked) }

pub proof fn thread_and_spare_are_all(strands: [Strand]) {
  claim thread(strands).sum() + total_sides(spare(strands)) == total_sides(strands)

  if strands.size > 0 { thread_and_spare_are_all(strands[..strands.size - 1]) }
}

// A move has to name strands that are there, and leave each with 2 to 20 sides.
pub spec fn is_possible(strands: [Strand], move: Move) -> Bool {
  match move {
    :toggle(at) => 0 <= at < strands.size
    :split(at, first) => 0 <= at < strands.size and 2 <= first <= strands[at].sides - 2
    :trim(at, kept) => 0 <= at < strands.size and 2 <= kept < strands[at].sides
    :twist(a, b) => 0 <= a < strands.size
      and 0 <= b < strands.size
      and a != b
      and strands[a].sides + strands[b].sides <= 20
  }
}

// Says what becomes of the strands that a move names. All the others stay as they were, in order.
pub spec fn leaves(strands: [Strand], move: Move, after: [Strand]) -> Bool {
  require is_possible(strands, move)

  match move {
    :toggle(at) => after.size == strands.size
      and after.without(at) == strands.without(at)
      and is_strand(after[at], strands[at].sides, not strands[at].is_picked)
    :split(at, first) => after.size == strands.size + 1
      and after[..at] == strands[..at]
      and is_strand(after[at], first, strands[at].is_picked)
      and is_strand(after[at + 1], strands[at].sides - first, strands[at].is_picked)
      and after[at + 2..] == strands[at + 1..]
    :trim(at, kept) => after.size == strands.size
      and after.without(at) == strands.without(at)
      and is_strand(after[at], kept, strands[at].is_picked)
    :twist(a, b) => after.size == strands.size - 1
      and after.without(min(a, b)) == strands.without(max(a, b)).without(min(a, b))
      and is_strand(
        after[min(a, b)],
        strands[a].sides + strands[b].sides,
        strands[a].is_picked or strands[b].is_picked,
      )
  }
}

spec fn is_strand(strand: Strand, sides: Int, is_picked: Bool) -> Bool {
  strand.sides == sides and strand.is_picked == is_picked
}

// Returns the rope as the move would leave it, or none if the move can't be made.
pub fn reworked(strands: [Strand], move: Move) -> List<Strand>? {
  claim (result is not none) == is_possible(strands, move)
  claim if result is some(after) { leaves(strands, move, after) }
  claim if result is some(after) {
    match move {
      :trim(_, _) => total_sides(after) < total_sides(strands)
      else => total_sides(after) == total_sides(strands)
    }
  }

  match move {
    :toggle(index) => toggled(strands, index)
    :split(index, first_sides) => split(strands, index, first_sides)
    :trim(index, kept_sides) => trimmed(strands, index, kept_sides)
    :twist(index, other) => twisted(strands, min(index, other), max(index, other))
  }
}

fn toggled(strands: [Strand], index: Int) -> List<Strand>? {
  strand = try strands.get(index)
  replaced(strands, index, [Strand { ..strand, is_picked: not strand.is_picked }])
}

fn split(strands: [Strand], index: Int, first_sides: Int) -> List<Strand>? {
  claim (result is not none)
    == (0 <= index < strands.size and 2 <= first_sides <= strands[index].sides - 2)
  claim if result is some(after) { after.size == strands.size + 1 }

  strand = try strands.get(index)
  first = try Sides.of(first_sides)
  second = try Sides.of(strand.sides - first)
  replaced(strands, index, [Strand { ..strand, sides: first }, Strand { ..strand, sides: second }])
}

fn trimmed(strands: [Strand], index: Int, kept_sides: Int) -> List<Strand>? {
  claim (result is not none)
    == (0 <= index < strands.size and 2 <= kept_sides < strands[index].sides)

  strand = try strands.get(index)
  if kept_sides >= strand.sides { return none }
  replaced(strands, index, [Strand { ..strand, sides: try Sides.of(kept_sides) }])
}

// The new strand takes the earlier one's place, and is in the thread if either of them was.
fn twisted(strands: [Strand], earlier: Int, later: Int) -> List<Strand>? {
  claim (result is not none)
    == (0 <= earlier < later < strands.size and strands[earlier].sides + strands[later].sides <= 20)
  claim if result is some(after) { after.size == strands.size - 1 }

  if earlier >= later { return none }
  first = try strands.get(earlier)
  second = try strands.get(later)
  sides = try Sides.of(first.sides + second.sides)
  joined = Strand { sides, is_picked: first.is_picked or second.is_picked }
  replaced(replaced(strands, later, []), earlier, [joined])
}

fn replaced(strands: [Strand], index: Int, pieces: [Strand]) -> List<Strand> {
  require 0 <= index < strands.size

  strands[..index] + pieces + strands[index + 1..]
}

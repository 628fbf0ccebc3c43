// The needles of a day's work, and what it takes to thread one.
import json { Json }
import random
import ./odds { Odds }
import ./rope { Move, Sides, Strand, total_sides }

// A day goes through these in order. `width` is how many totals fit the eye.
pub table Kind | title: Str | job: Str                       | width: Int | coins: Int {
  sail         | "Sail"     | "the trawler's mainsail"       | 8          | 6
  sack         | "Sack"     | "the miller's flour sack"      | 7          | 8
  saddle       | "Saddle"   | "the courier's saddle"         | 6          | 10
  darning      | "Darning"  | "the lighthouse keeper's sock" | 5          | 13
  quilting     | "Quilting" | "the baby's quilt"             | 4          | 16
  silk         | "Silk"     | "the admiral's sash"           | 3          | 21
  pearl        | "Pearl"    | "the queen's veil"             | 2          | 26
}

// Each eye is narrower than those before it, and pays more.
claim every earlier: Kind {
  every later: Kind {
    if Int(earlier) < Int(later) { earlier.width > later.width and earlier.coins < later.coins }
  }
}

pub fn Kind.splice_coins(self) -> Int { @coins / 2 }

pub const lowest_eye = 6
pub const highest_eye = 12
pub type EyeStart = Int where lowest_eye <= it <= highest_eye

// Each start comes up once, so every deal asks for about as much rope, and scores can be compared.
pub fn deal_eyes(seed: Int) -> List<EyeStart> {
  claim is_permutation(result, [6, 7, 8, 9, 10, 11, 12])

  var eyes = List<EyeStart>(), generator = random.new(seed)
  for start in lowest_eye..=highest_eye { eyes.push(start) }

  generator.shuffle(edit eyes)
  eyes
}

pub data Needle { kind: Kind, low: EyeStart }
Needle is Json

pub fn Needle.high(self) -> Int {
  claim result >= @low
  claim result - @low + 1 == @kind.width

  @low + @kind.width - 1
}

pub fn Needle.eye(self) -> Text { "{@low}–{@high()}" }

pub type Fit = short | through | long

pub fn Needle.fit(self, total: Int) -> Fit {
  claim (result == :short) == (total < @low)
  claim (result == :through) == (0 <= total - @low < @kind.width)
  claim (result == :long) == (total - @low >= @kind.width)

  if total < @low { :short } else if total <= @high() { :through } else { :long }
}

// The thread's faces are added to `start`, which for a splice is the first roll's total.
pub fn Needle.odds(self, thread: [Sides], start: Size = 0) -> Odds {
  spec low = @low - start

  // The odds count the same totals that `Attempt.coins` pays for.
  claim result.fitting == odds.ways_between(thread, low, low + @kind.width - 1, thread.sum())

  // Each bar is the count for its own total, and the legend's other two figures lie on either side
  // of the eye.
  claim result.counts.size == start + thread.sum() + 1
  claim every total, count in result.counts { count == odds.ways(thread, total - start) }
  claim result.short == odds.ways_between(thread, 0, low - 1, thread.sum())
  claim result.long == odds.ways_between(thread, low + @kind.width, thread.sum(), thread.sum())
  claim result.rolls() == odds.product(thread)

  alone = Odds(thread, @low - start, @high() - start)

  // No roll has a total below the start.
  prove every total in 0..start { odds.ways(thread, total - start) == 0 } by {
    odds.possible_totals(thread, total - start)
  }

  Odds { ..alone, counts: List.filled(start, 0) + alone.counts }
}

pub fn Needle.is_in_reach(self, strands: [Strand], start: Int = 0) -> Bool {
  @low - start <= total_sides(strands)
}

// Whether a first roll with this total leaves the needle open, when these strands are left.
pub fn Needle.allows_splice(self, total: Int, left: [Strand]) -> Bool {
  total < @low and @is_in_reach(left, start: total)
}

// A roll has a face for each strand, or 0 for one that's left out of the thread.
pub spec fn is_roll(faces: [Int], strands: [Strand]) -> Bool {
  faces.size == strands.size and every at, face in faces { 0 <= face <= strands[at].sides }
}

pub spec fn some_roll_fits(needle: Needle, strands: [Strand]) -> Bool {
  any faces: List<Int> {
    is_roll(faces, strands) and needle.low <= faces.sum() <= needle.high()
  }
}

// Comparing two numbers is enough to tell whether any roll could fit.
pub proof fn reach_is_exact(needle: Needle, strands: [Strand]) {
  claim needle.is_in_reach(strands) == some_roll_fits(needle, strands)

  if needle.is_in_reach(strands) {
    faces = roll_for(strands, needle.low)
    prove is_roll(faces, strands) and needle.low <= faces.sum() <= needle.high()
  } else {
    prove every faces: List<Int> {
      if is_roll(faces, strands) { faces.sum() < needle.low }
    } by {
      no_roll_is_longer(faces, strands)
    }
  }
}

// Only the proof calls this, to show a roll that has the total.
fn roll_for(strands: [Strand], total: Int) -> List<Int> {
  proved require 0 <= total <= total_sides(strands)
  claim is_roll(result, strands) and result.sum() == total

  var faces = List<Int>(), missing = total
  for at, strand in strands {
    invariant is_roll(faces, strands[..at]) and faces.sum() + missing == total
    invariant missing == max(0, total - total_sides(strands[..at]))

    face = min(missing, strand.sides)
    faces.push(face)
    missing -= face
  }

  faces
}

proof fn no_roll_is_longer(faces: [Int], strands: [Strand]) {
  require is_roll(faces, strands)
  claim faces.sum() <= total_sides(strands)

  if faces.size > 0 { no_roll_is_longer(faces[1..], strands[1..]) }
}

// After these moves, some face of some one strand would bring the total into the eye.
pub spec fn splice_fits(needle: Needle, total: Int, strands: [Strand], moves: [Move]) -> Bool {
  decreases moves.size

  if moves.size > 0 {
    after = rope.reworked(strands, moves[0]) else return false
    return splice_fits(needle, total, after, moves[1..])
  }

  any at in 0..strands.size {
    any face in 1..=strands[at].sides { needle.low <= total + face <= needle.high() }
  }
}

// Twists cost nothing, so a player can always make these.
pub spec fn twists_can_splice(needle: Needle, total: Int, strands: [Strand]) -> Bool {
  any moves: List<Move> {
    (every move in moves { move is :twist(_, _) }) and splice_fits(needle, total, strands, moves)
  }
}

pub spec fn no_moves_can_splice(needle: Needle, total: Int, strands: [Strand]) -> Bool {
  every moves: List<Move> { not splice_fits(needle, total, strands, moves) }
}

// Counting the rope is enough to tell whether one strand made from it could save a miss.
pub proof fn splicing_is_exact(needle: Needle, total: Size, strands: [Strand]) {
  require total > 0
  claim if needle.allows_splice(total, strands) { twists_can_splice(needle, total, strands) }
  claim if not needle.allows_splice(total, strands) and needle.fit(total) != :through {
    no_moves_can_splice(needle, total, strands)
  }

  if needle.allows_splice(total, strands) {
    moves = twists_for(needle, total, strands)
    prove (every move in moves { move is :twist(_, _) })
      and splice_fits(needle, total, strands, moves)
  } else if needle.fit(total) != :through {
    prove every moves: List<Move> { not splice_fits(needle, total, strands, moves) } by {
      no_move_helps(needle, total, strands, moves)
    }
  }
}

// A gap is at most 11, so two strands that are both too fine for it are never too thick to twist.
spec fn twists_for(needle: Needle, total: Size, strands: [Strand]) -> List<Move> {
  require total > 0 and needle.allows_splice(total, strands)
  decreases strands.size
  claim every move in result { move is :twist(_, _) }
  claim splice_fits(needle, total, strands, result)

  gap = needle.low - total
  if strands[0].sides >= gap or strands[1].sides >= gap { return [] }
  after = rope.reworked(strands, :twist(0, 1)) else return []
  [Move.twist(0, 1)] + twists_for(needle, total, after)
}

proof fn no_move_helps(needle: Needle, total: Int, strands: [Strand], moves: [Move]) {
  require total > needle.high() or total + total_sides(strands) < needle.low
  decreases moves.size
  claim not splice_fits(needle, total, strands, moves)

  if moves.size > 0 and rope.reworked(strands, moves[0]) is some(after) {
    no_move_helps(needle, total, after, moves[1..])
  }
}

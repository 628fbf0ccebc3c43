// A day's work, from the first needle to the last. Only this file can change a Game.
import json { Json }
import ./needles { EyeStart, Kind, Needle }
import ./odds
import ./rope { Move, Sides, Strand, total_sides }

pub const starting_strands = 5
pub const starting_sides = starting_strands * rope.most_sides
pub const splits_per_needle = 3

// A strand that has been rolled.
pub data Die { sides: Sides, face: Int } where 1 <= face <= sides

pub fn total(dice: [Die]) -> Int { dice.sum(die => die.face) }

// A short roll that was let go is just `rolled`, like any other miss.
pub type Outcome =
  | rolled(List<Die>)
  | spliced(first_roll: List<Die>, splice: Die)
  | passed
  | out_of_reach

pub fn Outcome.sides_used(self) -> Int {
  match self {
    :rolled(dice) => dice.sum(die => die.sides)
    :spliced(dice, splice) => dice.sum(die => die.sides) + splice.sides
    else => 0
  }
}

fn Outcome.dice_used(self) -> Int {
  match self {
    :rolled(dice) => dice.size
    :spliced(dice, _) => dice.size + 1
    else => 0
  }
}

pub type Refusal = day_is_over | impossible | no_splits | needle_out_of_reach

// The part of a day that moves can change. A Game has the present one as two fields of its own,
// since that's how days are saved.
pub data Stock { strands: List<Strand>, splits: Size }

// `outcomes` has one item for each needle that's done with, so the next needle is the one on offer.
// While that one is open for a splice, `open_roll` has its first roll, and otherwise it's empty.
// `before_moves` is the stock that the last roll or pass left, for Reset to go back to. It's none
// while the stock is still the same, and in a day that was saved before there was a Reset.
pub type Game {
  pub readonly needles: List<Needle>,
  pub readonly strands: List<Strand>,
  pub readonly splits: Size,
  pub readonly outcomes: List<Outcome>,
  pub readonly open_roll: List<Die> = [],
  pub readonly before_moves: Stock? = none,
}
  claim @needles.size == Kind.all.size and @outcomes.size <= @needles.size
  claim every at, needle in @needles { Int(needle.kind) == at }
  // A needle is on offer only while the rope could fit it.
  claim if @outcomes.size < @needles.size {
    @needles[@outcomes.size].is_in_reach(@strands, start: total(@open_roll))
  }
  // Only a roll that fell short is left open or spliced, so no needle pays for both of its rolls.
  claim if not @open_roll.is_empty() {
    @outcomes.size < @needles.size and total(@open_roll) < @needles[@outcomes.size].low
  }
  claim every at, outcome in @outcomes {
    if outcome is :spliced(first_roll, _) { 0 < total(first_roll) < @needles[at].low }
  }
  // The present stock and the one that Reset goes back to have the same limits, so Reset can't hand
  // out rope that's been rolled.
  claim Stock { strands: @strands, splits: @splits }.is_within_limits(
    @needles, @outcomes, @open_roll,
  )
  claim if @before_moves is some(stock) { stock.is_within_limits(@needles, @outcomes, @open_roll) }
  // Reset has something to take back just when it has a stock to go to, and never costs anything.
  claim if @before_moves is some(stock) {
    @outcomes.size < @needles.size
      and stock != Stock { strands: @strands, splits: @splits }
      and total_sides(stock.strands) >= total_sides(@strands)
      and stock.splits >= @splits
  }
  // What's done stays done, and the needles never change.
  claim every method {
    @outcomes.starts_with(old @outcomes) and @needles == old @needles
  }
  claim every method { keeps_rolls(old self, self) }

// Whether a day's rolls and passes could have left this much.
spec fn Stock.is_within_limits(
  self,
  day_needles: [Needle],
  outcomes: [Outcome],
  open_roll: [Die],
) -> Bool {
  require outcomes.size <= day_needles.size

  sides_rolled = open_roll.sum(die => die.sides) + outcomes.sum(outcome => outcome.sides_used())
  dice_rolled = open_roll.size + outcomes.sum(outcome => outcome.dice_used())

  // However the rope is worked, nobody gets to roll more of it than the day began with.
  total_sides(@strands) + sides_rolled <= starting_sides
    // A day begins with three splits, and gains three for each needle that's offered and settled.
    and @splits <= splits_given(outcomes)
    // Each strand beyond the first five, whether it's left or has been rolled, cost one of those.
    and @strands.size + dice_rolled + @splits <= starting_strands + splits_given(outcomes)
    // Rope never grows past what a needle came up with, so one that was skipped stays out of reach.
    and every at, outcome in outcomes {
      if outcome is :out_of_reach { total_sides(@strands) < day_needles[at].low }
    }
}

spec fn splits_given(outcomes: [Outcome]) -> Int {
  3 + 3 * outcomes.count(outcome => outcome is not :out_of_reach)
}

// A saved game is checked against those claims as it's read.
pub Game is Json

// The first strand is already picked, so that there's a chart to look at.
pub fn Game.new(eyes: [EyeStart]) -> Game {
  require eyes.size == Kind.all.size
  claim result.strands.map(strand => strand.sides) == [20, 20, 20, 20, 20]
  claim result.splits == 3 and result.outcomes.is_empty() and result.open_roll.is_empty()
  claim result.needles.map(needle => needle.low) == eyes
  claim not result.can_reset()

  Game {
    needles: List.filled_by(eyes.size, at => Needle { kind: Kind.all[at], low: eyes[at] }),
    strands: List.filled_by(starting_strands, at => Strand {
      sides: rope.most_sides,
      is_picked: at == 0,
    }),
    splits: splits_per_needle,
    outcomes: [],
  }
}

// This is none once the day is over.
pub fn Game.offered(self) -> Needle? {
  claim (result is none) == (@outcomes.size == 7)
  claim if result is some(needle) { needle == @needles[@outcomes.size] }
  claim if result is some(needle) and not @is_open() { needles.some_roll_fits(needle, @strands) }
  claim if result is some(needle) and @is_open() {
    needles.twists_can_splice(needle, @start(), @strands)
  }

  needle = try @needles.get(@outcomes.size)
  proof needles.reach_is_exact(needle, @strands)
  proof if @is_open() { needles.splicing_is_exact(needle, @start(), @strands) }
  needle
}

// Whether the needle on offer has had a first roll, and waits for a splice.
pub fn Game.is_open(self) -> Bool { not @open_roll.is_empty() }

// What the thread's faces will be added to.
pub fn Game.start(self) -> Size {
  claim result == @open_roll.sum(die => die.face)
  claim (result > 0) == not @open_roll.is_empty()

  total(@open_roll)
}

// How far the open needle's first roll fell short of its eye.
pub fn Game.gap(self) -> Int {
  require @is_open()
  claim result == @needles[@outcomes.size].low - @open_roll.sum(die => die.face) and result > 0

  @needles[@outcomes.size].low - @start()
}

pub fn Game.thread(self) -> List<Sides> {
  claim result.sum() <= odds.most_sides_counted

  rope.thread(@strands)
}

// Whether this has the same needles as the other day, and all of its rolls in their places.
pub fn Game.keeps_rolls_of(self, other: Game) -> Bool {
  claim result == keeps_rolls(other, self)

  if other.is_open() and @first_roll(other.outcomes.size) != other.open_roll { return false }
  @needles == other.needles and every at, outcome in other.outcomes {
    match outcome {
      :rolled(dice) => @outcomes.get(at) == outcome or (at == @outcomes.size and @open_roll == dice)
      :spliced(_, _) => @outcomes.get(at) == outcome
      else => true
    }
  }
}

fn Game.first_roll(self, at: Int) -> List<Die> {
  match @outcomes.get(at) {
    some(:rolled(dice)) | some(:spliced(dice, _)) => dice
    else => if at == @outcomes.size { @open_roll } else { [] }
  }
}

// A first roll may go from open to settled, or back if it was let go, but its dice never change.
pub spec fn keeps_rolls(was: Game, now: Game) -> Bool {
  now.needles == was.needles
    and (not was.is_open() or is_still_there(was.open_roll, was.outcomes.size, now))
    and every at in 0..was.outcomes.size {
      match was.outcomes[at] {
        :rolled(dice) => now.outcomes.get(at) == was.outcomes[at] or is_open_at(now, at, dice)
        :spliced(_, _) => now.outcomes.get(at) == was.outcomes[at]
        else => true
      }
    }
}

spec fn is_still_there(open_roll: [Die], at: Int, now: Game) -> Bool {
  is_open_at(now, at, open_roll)
    or (now.outcomes.get(at) is some(:rolled(dice) | :spliced(dice, _)) and dice == open_roll)
}

spec fn is_open_at(day: Game, at: Int, dice: [Die]) -> Bool {
  at == day.outcomes.size and day.open_roll == dice
}

spec fn cost(move: Move) -> Int {
  if move is :split(_, _) { 1 } else { 0 }
}

// A move has to be paid for, and to leave the needle on offer in reach.
spec fn allows(day: Game, move: Move) -> Bool {
  cost(move) <= day.splits
    and day.offered() is some(next)
    and rope.reworked(day.strands, move) is some(after)
    and next.low <= total(day.open_roll) + total_sides(after)
}

pub fn Game.make(edit self, move: Move) fails Refusal {
  claim succeeds == allows(old self, move)
  claim if fails { identical(self, old self) }
  claim if succeeds { rope.reworked(old @strands, move) == @strands }
  claim if succeeds { @splits == old @splits - cost(move) }
  claim @needles == old @needles and @outcomes == old @outcomes and @open_roll == old @open_roll
  claim @after_reset() == old @after_reset()

  needle = @offered() else fail Refusal.day_is_over
  strands = rope.reworked(@strands, move) else fail Refusal.impossible
  if not needle.is_in_reach(strands, start: @start()) { fail Refusal.needle_out_of_reach }
  before = @before_moves else @stock()
  if move is :split(_, _) {
    if @splits == 0 { fail Refusal.no_splits }
    @splits -= 1
  }

  @strands = strands
  @before_moves = if before == Stock { strands, splits: @splits } { none } else { before }
}

fn Game.stock(self) -> Stock { Stock { strands: @strands, splits: @splits } }

// The page makes and previews every move through this, so it promises all that `make` does.
pub fn Game.after(self, move: Move) -> Game {
  claim succeeds == allows(self, move)
  claim if succeeds { result.splits == @splits - cost(move) }
  claim if succeeds { rope.reworked(@strands, move) == result.strands }
  claim if succeeds { result.needles == @needles and result.outcomes == @outcomes }
  claim if succeeds { result.open_roll == @open_roll }
  claim if succeeds { result.after_reset() == @after_reset() }

  var next = self
  next.make(move)
  next
}

pub fn Game.can_reset(self) -> Bool {
  claim result == (@after_reset().strands != @strands or @after_reset().splits != @splits)
  claim result == (@after_reset() != self)

  @before_moves is not none
}

// Takes back every move since the needle came up, or since its first roll if it's open.
pub fn Game.after_reset(self) -> Game {
  claim result.needles == @needles and result.outcomes == @outcomes
  claim result.open_roll == @open_roll and result.before_moves is none

  // Nobody loses rope or a split by pressing it.
  claim total_sides(result.strands) >= total_sides(@strands) and result.splits >= @splits

  stock = @before_moves else return self
  Game { ..self, strands: stock.strands, splits: stock.splits, before_moves: none }
}

// The day after these moves, leaving out any that are refused.
spec fn after_moves(day: Game, moves: [Move]) -> Game {
  decreases moves.size

  move = moves.last() else return day
  earlier = after_moves(day, moves[..moves.size - 1])
  earlier.after(move) catch _ { earlier }
}

// A new day, a roll and a pass each leave nothing to reset. However many moves follow, Reset gives
// that very day.
pub proof fn reset_leaves_no_trace(day: Game, moves: [Move]) {
  require not day.can_reset()
  decreases moves.size
  claim after_moves(day, moves).after_reset() == day

  if moves.size > 0 { reset_leaves_no_trace(day, moves[..moves.size - 1]) }
}

// Records how the thread fell. It's used up whether or not it went through.
pub fn Game.roll(edit self, dice: List<Die>) {
  require @outcomes.size < @needles.size
  require dice.size > 0 and dice.map(die => die.sides) == @thread()
  require not @is_open() or dice.size == 1
  claim @strands == (old @strands).filter(strand => not strand.is_picked)
  claim total_sides(@strands) == total_sides(old @strands) - dice.sum(die => die.sides)
  claim records_roll(old self, dice, self)

  // Reset can't reach back past a roll, even one that leaves its needle open.
  claim not @can_reset()

  // Nobody is denied a splice that could have saved a first roll.
  spec needle = (old @needles)[old @outcomes.size]
  claim if not old @is_open() and not @is_open() and needle.fit(total(dice)) != :through {
    needles.no_moves_can_splice(needle, total(dice), @strands)
  }

  proof rope.thread_and_spare_are_all(@strands)
  left = rope.spare(@strands)
  proof needles.splicing_is_exact(@needles[@outcomes.size], total(dice), left)
  if @is_open() {
    @finish_needle(:spliced(@open_roll, dice[0]), left)
  } else if @needles[@outcomes.size].allows_splice(total(dice), left) {
    @strands = left
    @open_roll = dice
    @before_moves = none
  } else {
    @finish_needle(:rolled(dice), left)
  }
}

// A splice always settles its needle. A first roll does too, unless it's short by no more than the
// rope that's left, and then the needle stays open and brings no splits yet.
pub spec fn records_roll(was: Game, dice: List<Die>, now: Game) -> Bool {
  needle = was.offered() else return false
  if was.is_open() {
    return dice.size == 1 and settles(was, :spliced(was.open_roll, dice[0]), now)
  }

  if 0 < needle.low - dice.sum(die => die.face) <= total_sides(now.strands) {
    return now.open_roll == dice and now.outcomes == was.outcomes and now.splits == was.splits
  }

  settles(was, :rolled(dice), now)
}

// Goes on to the next needle and keeps the rope. If this one is open, that lets its roll go.
pub fn Game.pass(edit self) {
  require @outcomes.size < @needles.size
  claim @strands == old @strands and not @can_reset()
  claim settles(old self, if old @is_open() { :rolled(old @open_roll) } else { :passed }, self)

  @finish_needle(if @is_open() { :rolled(@open_roll) } else { :passed }, copy @strands)
}

spec fn settles(was: Game, outcome: Outcome, now: Game) -> Bool {
  now.outcomes.get(was.outcomes.size) == outcome
    and skips_the_rest(now.outcomes, was.outcomes.size)
    and now.splits == was.splits + 3
    and not now.is_open()
}

// Only one needle is settled at a time. Any that go with it are out of reach.
spec fn skips_the_rest(outcomes: [Outcome], settled: Size) -> Bool {
  every at in settled + 1..outcomes.size { outcomes[at] is :out_of_reach }
}

fn Game.finish_needle(edit self, take outcome: Outcome, take left: List<Strand>) {
  proved require @outcomes.size < @needles.size
  proved require total_sides(left) + outcome.sides_used()
    == total_sides(@strands) + @open_roll.sum(die => die.sides)
  proved require left.size + outcome.dice_used() == @strands.size + @open_roll.size
  proved require match outcome {
    :rolled(dice) => not @is_open() or dice == @open_roll
    :spliced(dice, _) => @is_open() and dice == @open_roll
    :passed => not @is_open()
    :out_of_reach => false
  }

  claim @splits == old @splits + 3 and not @is_open() and not @can_reset()
  claim @strands == old left and @needles == old @needles
  claim @outcomes.get(old @outcomes.size) == old outcome
  claim skips_the_rest(@outcomes, old @outcomes.size)

  // Nobody loses a needle that they could have threaded.
  claim every at in old @outcomes.size + 1..@outcomes.size {
    not @needles[at].is_in_reach(@strands)
  }

  @strands = left
  @open_roll = []
  @before_moves = none
  @outcomes.push(outcome)
  while @outcomes.size < @needles.size and not @needles[@outcomes.size].is_in_reach(@strands) {
    @outcomes.push(:out_of_reach)
  }

  @splits += splits_per_needle
}

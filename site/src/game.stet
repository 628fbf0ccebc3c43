// A day's work, from the first needle to the last. Only this file can change a Game.
import json { Json }
import ./needles { EyeStart, Kind, Needle }
import ./odds
import ./rope { Move, Sides, Strand, total_sides }

pub const starting_strands = 5
pub const starting_sides = starting_strands * rope.most_sides
pub const splits_per_needle = 3

// A strand that has been rolled.
pub data Die { sides: Sides, face: Int } where 1 <= face <= sides

pub type Outcome = rolled(List<Die>) | passed | out_of_reach

pub fn Outcome.sides_used(self) -> Int {
  if self is :rolled(dice) { dice.sum(die => die.sides) } else { 0 }
}

fn Outcome.dice_used(self) -> Int {
  if self is :rolled(dice) { dice.size } else { 0 }
}

pub type Refusal = day_is_over | impossible | no_splits | needle_out_of_reach

// `outcomes` has one item for each needle that's done with, so the next needle is the one on offer.
pub type Game {
  pub readonly needles: List<Needle>,
  pub readonly strands: List<Strand>,
  pub readonly splits: Size,
  pub readonly outcomes: List<Outcome>,
}
  claim @needles.size == Kind.all.size and @outcomes.size <= @needles.size
  claim every at, needle in @needles { Int(needle.kind) == at }
  // A needle is on offer only while the rope could fit it.
  claim if @outcomes.size < @needles.size { @needles[@outcomes.size].is_in_reach(@strands) }
  // Rope never grows, so a needle that was skipped is still out of reach.
  claim every at, outcome in @outcomes {
    if outcome is :out_of_reach { not @needles[at].is_in_reach(@strands) }
  }
  // However the rope is worked, nobody gets to roll more of it than the day began with.
  claim total_sides(@strands) + @outcomes.sum(outcome => outcome.sides_used()) <= starting_sides
  // A day begins with three splits, and gains three for each needle that's rolled for or passed.
  claim @splits <= splits_given(@outcomes)
  // Each strand beyond the first five, whether it's left or has been rolled, cost one of those.
  claim @strands.size + @outcomes.sum(outcome => outcome.dice_used()) + @splits
    <= starting_strands + splits_given(@outcomes)
  // What's done stays done, and the needles never change.
  claim every method {
    @outcomes.starts_with(old @outcomes) and @needles == old @needles
  }

spec fn splits_given(outcomes: [Outcome]) -> Int {
  3 + 3 * outcomes.count(outcome => outcome is not :out_of_reach)
}

// A saved game is checked against those claims as it's read.
pub Game is Json

// The first strand is already picked, so that there's a chart to look at.
pub fn Game.new(eyes: [EyeStart]) -> Game {
  require eyes.size == Kind.all.size
  claim result.strands.map(strand => strand.sides) == [20, 20, 20, 20, 20]
  claim result.splits == 3 and result.outcomes.is_empty()
  claim result.needles.map(needle => needle.low) == eyes

  Game {
    needles: List.filled_by(eyes.size, at => Needle { kind: Kind.all[at], low: eyes[at] }),
    strands: List.filled_by(starting_strands, at => Strand {
      sides: rope.most_sides,
      is_picked: at == 0,
    }),
    splits: splits_per_needle,
    outcomes: [],
  }
}

// This is none once the day is over.
pub fn Game.offered(self) -> Needle? {
  claim (result is none) == (@outcomes.size == 7)
  claim if result is some(needle) { needle == @needles[@outcomes.size] }
  claim if result is some(needle) { needles.some_roll_fits(needle, @strands) }

  needle = try @needles.get(@outcomes.size)
  proof needles.reach_is_exact(needle, @strands)
  needle
}

pub fn Game.thread(self) -> List<Sides> {
  claim result.sum() <= odds.most_sides_counted

  rope.thread(@strands)
}

// Whether this has the same needles as the other day, and all of its rolls in their places.
pub fn Game.keeps_rolls_of(self, other: Game) -> Bool {
  claim result == keeps_rolls(other, self)

  @needles == other.needles and every at, outcome in other.outcomes {
    outcome is not :rolled(_) or @outcomes.get(at) == outcome
  }
}

pub spec fn keeps_rolls(was: Game, now: Game) -> Bool {
  now.needles == was.needles and every at in 0..was.outcomes.size {
    if was.outcomes[at] is :rolled(_) {
      at < now.outcomes.size and now.outcomes[at] == was.outcomes[at]
    }
  }
}

spec fn cost(move: Move) -> Int {
  if move is :split(_, _) { 1 } else { 0 }
}

// A move has to be paid for, and to leave the needle on offer in reach.
spec fn allows(day: Game, move: Move) -> Bool {
  cost(move) <= day.splits
    and day.offered() is some(next)
    and rope.reworked(day.strands, move) is some(after)
    and next.is_in_reach(after)
}

pub fn Game.make(edit self, move: Move) fails Refusal {
  claim succeeds == allows(old self, move)
  claim if fails { identical(self, old self) }
  claim if succeeds { rope.reworked(old @strands, move) == @strands }
  claim if succeeds { @splits == old @splits - cost(move) }
  claim @needles == old @needles and @outcomes == old @outcomes

  needle = @offered() else fail Refusal.day_is_over
  strands = rope.reworked(@strands, move) else fail Refusal.impossible
  if not needle.is_in_reach(strands) { fail Refusal.needle_out_of_reach }
  if move is :split(_, _) {
    if @splits == 0 { fail Refusal.no_splits }
    @splits -= 1
  }

  @strands = strands
}

// The page makes and previews every move through this, so it promises all that `make` does.
pub fn Game.after(self, move: Move) -> Game {
  claim succeeds == allows(self, move)
  claim if succeeds { result.splits == @splits - cost(move) }
  claim if succeeds { rope.reworked(@strands, move) == result.strands }
  claim if succeeds { result.needles == @needles and result.outcomes == @outcomes }

  var next = self
  next.make(move)
  next
}

// Records how the thread fell. It's used up whether or not it went through.
pub fn Game.roll(edit self, dice: List<Die>) {
  require @outcomes.size < @needles.size
  require dice.size > 0 and dice.map(die => die.sides) == @thread()
  claim @strands == (old @strands).filter(strand => not strand.is_picked)
  claim total_sides(@strands) == total_sides(old @strands) - dice.sum(die => die.sides)
  claim @outcomes.get(old @outcomes.size) == Outcome.rolled(dice)
  claim skips_the_rest(@outcomes, old @outcomes.size)
  claim @splits == old @splits + 3

  proof rope.thread_and_spare_are_all(@strands)
  @finish_needle(:rolled(dice), rope.spare(@strands))
}

pub fn Game.pass(edit self) {
  require @outcomes.size < @needles.size
  claim @strands == old @strands
  claim @outcomes.get(old @outcomes.size) == Outcome.passed
  claim skips_the_rest(@outcomes, old @outcomes.size)
  claim @splits == old @splits + 3

  @finish_needle(:passed, copy @strands)
}

// A roll or a pass settles one needle. Any that go with it are out of reach.
pub spec fn skips_the_rest(outcomes: [Outcome], settled: Size) -> Bool {
  every at in settled + 1..outcomes.size { outcomes[at] is :out_of_reach }
}

fn Game.finish_needle(edit self, take outcome: Outcome, take left: List<Strand>) {
  proved require @outcomes.size < @needles.size
  proved require total_sides(left) + outcome.sides_used() == total_sides(@strands)
  proved require left.size + outcome.dice_used() == @strands.size and outcome is not :out_of_reach
  claim @splits == old @splits + 3
  claim @strands == old left and @needles == old @needles
  claim @outcomes.get(old @outcomes.size) == old outcome
  claim skips_the_rest(@outcomes, old @outcomes.size)

  // Nobody loses a needle that they could have threaded.
  claim every at in old @outcomes.size + 1..@outcomes.size {
    not @needles[at].is_in_reach(@strands)
  }

  @strands = left
  @outcomes.push(outcome)
  while @outcomes.size < @needles.size and not @needles[@outcomes.size].is_in_reach(@strands) {
    @outcomes.push(:out_of_reach)
  }

  @splits += splits_per_needle
}

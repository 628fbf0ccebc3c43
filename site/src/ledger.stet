// Works out what each needle earned from how its dice fell.
import ./game { Die, Game, Outcome }
import ./needles { Fit, Needle }
import ./odds { Odds }
import ./rope { Sides }

// One roll. For a splice, `start` is the total of the first roll, which its die is added to.
pub data Attempt { needle: Needle, dice: List<Die>, start: Size = 0 }

pub fn Attempt.is_splice(self) -> Bool { @start > 0 }

pub fn Attempt.thread(self) -> List<Sides> { @dice.map(die => die.sides) }

pub fn Attempt.odds(self) -> Odds { @needle.odds(@thread(), start: @start) }

pub fn Attempt.total(self) -> Int { @start + game.total(@dice) }

pub fn Attempt.fit(self) -> Fit { @needle.fit(@total()) }

pub fn Attempt.coins(self) -> Int {
  spec offset = @start + @dice.sum(die => die.face) - @needle.low
  spec prize = if @start == 0 { @needle.kind.coins } else { @needle.kind.coins / 2 }
  claim result == if 0 <= offset < @needle.kind.width { prize } else { 0 }

  if @fit() != :through { return 0 }
  if @is_splice() { @needle.kind.splice_coins() } else { @needle.kind.coins }
}

// This is none for a needle that wasn't rolled for.
spec fn final_total(outcome: Outcome) -> Int? {
  match outcome {
    :rolled(dice) => dice.sum(die => die.face)
    :spliced(dice, splice) => dice.sum(die => die.face) + splice.face
    else => none
  }
}

// The needle at this position earns its coins if it ended in the eye, or half if it took a splice.
pub spec fn earned(day: Game, at: Int) -> Int {
  if not (0 <= at < day.outcomes.size) { return 0 }
  total = final_total(day.outcomes[at]) else return 0
  needle = day.needles[at]
  if not (0 <= total - needle.low < needle.kind.width) { return 0 }
  if day.outcomes[at] is :spliced(_, _) { needle.kind.coins / 2 } else { needle.kind.coins }
}

pub spec fn earned_before(day: Game, end: Int) -> Int {
  if end <= 0 { 0 } else { earned_before(day, end - 1) + earned(day, end - 1) }
}

// The rolls for the needles that are settled.
pub fn attempts(day: Game) -> List<Attempt> {
  claim result.size
    == day.outcomes.count(outcome => outcome is :rolled(_))
      + 2 * day.outcomes.count(outcome => outcome is :spliced(_, _))
  claim result.sum(attempt => attempt.coins()) == earned_before(day, day.outcomes.size)

  var found = List<Attempt>()
  for at, outcome in day.outcomes {
    invariant found.sum(attempt => attempt.coins()) == earned_before(day, at)

    found.append(attempts_at(day.needles[at], outcome))
  }

  found
}

// The rolls for one needle, of which the last settled it.
fn attempts_at(needle: Needle, outcome: Outcome) -> List<Attempt> {
  match outcome {
    :rolled(dice) => [Attempt { needle, dice }]
    :spliced(dice, splice) => [
      Attempt { needle, dice },
      Attempt { needle, dice: [splice], start: game.total(dice) },
    ]
    :passed | :out_of_reach => []
  }
}

// A perfect day pays 100.
pub type Score = Int where 0 <= it <= 100

pub fn coins(day: Game) -> Score {
  claim result == earned_before(day, day.outcomes.size)
  claim earned_before(day, day.outcomes.size) <= 100

  attempts(day).sum(attempt => attempt.coins())
}

// The part of the takings that splices earned, or none if no splice was rolled.
pub fn splice_coins(day: Game) -> Int? {
  splices = attempts(day).filter(attempt => attempt.is_splice())
  if splices.is_empty() { none } else { splices.sum(attempt => attempt.coins()) }
}

// What the same first rolls would earn on average, which tells skill apart from luck.
pub fn expected_coins(day: Game) -> F64 {
  var expected = 0.0
  for attempt in attempts(day) {
    if attempt.is_splice() { continue }
    expected += attempt.odds().chance() * F64(attempt.needle.kind.coins)
  }

  expected
}

// A needle is `at_risk` if rolling the thread as it stands would put it out of reach.
pub type Standing =
  | offered
  | open(short_by: Int)
  | waiting
  | at_risk
  | out_of_reach
  | passed
  | threaded(total: Int)
  | spliced(total: Int)
  | missed(total: Int)

pub fn standing(day: Game, at: Int) -> Standing {
  require 0 <= at < day.needles.size
  spec is_to_come = at > day.outcomes.size
  spec could_fit = needles.some_roll_fits(day.needles[at], day.strands)
  spec could_fit_later = needles.some_roll_fits(day.needles[at], rope.spare(day.strands))
  spec total = if day.outcomes.get(at) is some(outcome) { final_total(outcome) } else { none }
  claim (result is :offered) == (at == day.outcomes.size and not day.is_open())
  claim (result is :open(_)) == (at == day.outcomes.size and day.is_open())
  claim if result is :open(gap) {
    gap == day.needles[at].low - day.open_roll.sum(die => die.face)
  }

  claim (result is :threaded(_)) == (earned(day, at) == day.needles[at].kind.coins)
  claim (result is :spliced(_)) == (0 < earned(day, at) < day.needles[at].kind.coins)
  claim (result is :passed) == (day.outcomes.get(at) == Outcome.passed)
  claim (result is :missed(_)) == (total is not none and earned(day, at) == 0)
  claim if result is :threaded(shown) | :spliced(shown) | :missed(shown) { total == shown }
  claim if result is :out_of_reach { not could_fit }
  claim (result is :waiting) == (is_to_come and could_fit and could_fit_later)
  claim (result is :at_risk) == (is_to_come and could_fit and not could_fit_later)

  needle = day.needles[at]

  // Being in reach means that some roll fits, of the whole rope or of what a roll would leave.
  proof {
    needles.reach_is_exact(needle, day.strands)
    needles.reach_is_exact(needle, rope.spare(day.strands))
  }

  if day.outcomes.get(at) is some(outcome) { return final_standing(needle, outcome) }
  if at == day.outcomes.size {
    return if day.is_open() { :open(day.gap()) } else { :offered }
  }

  if not needle.is_in_reach(day.strands) { return :out_of_reach }
  if needle.is_in_reach(rope.spare(day.strands)) { :waiting } else { :at_risk }
}

// How many needles after the one on offer are worth saving rope for.
pub fn needles_to_come(day: Game) -> Int {
  require day.outcomes.size < day.needles.size
  spec later = day.needles[day.outcomes.size + 1..]
  claim result == later.count(needle => needles.some_roll_fits(needle, day.strands))

  var found = 0
  for needle in day.needles[day.outcomes.size + 1..] {
    proof needles.reach_is_exact(needle, day.strands)
    if needle.is_in_reach(day.strands) { found += 1 }
  }

  found
}

fn final_standing(needle: Needle, outcome: Outcome) -> Standing {
  if outcome is :passed { return :passed }
  last = attempts_at(needle, outcome).last() else return :out_of_reach
  if last.fit() != :through { return :missed(last.total()) }
  if last.is_splice() { :spliced(last.total()) } else { :threaded(last.total()) }
}

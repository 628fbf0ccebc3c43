// Rolls the thread. This is the one place where faces come from.
import ./game { Die, Game, Outcome }
import ./ledger { Attempt }
import ./rope { Sides }

// A thread that can't fit would only waste rope, so it can't be rolled.
pub fn can_roll(day: Game) -> Bool {
  claim result
    == (day.offered() is some(next)
      and day.thread().size <= next.high()
      and next.low <= day.thread().sum())

  day.offered() is some(needle) and needle.odds(day.thread()).fitting > 0
}

// Returns the roll that it has recorded in the day, or none if the thread can't be rolled.
pub fn roll(edit day: Game) -> Attempt? {
  claim (result is not none) == can_roll(old day)
  claim if result is none { identical(day, old day) }
  claim day.outcomes.starts_with(old day.outcomes) and day.needles == old day.needles
  claim if result is some(attempt) {
    attempt.needle == (old day).offered()
      and day.outcomes.get(old day.outcomes.size) == Outcome.rolled(attempt.dice)
      and is_thrown(attempt.dice, (old day).thread())
  }

  // It takes just the thread, and settles no other needle that's in reach.
  claim if result is not none {
    day.strands == (old day.strands).filter(strand => not strand.is_picked)
      and day.splits == old day.splits + 3
      and game.skips_the_rest(day.outcomes, old day.outcomes.size)
  }

  if not can_roll(day) { return none }
  needle = try day.offered()
  thrown = throw(day.thread())
  day.roll(thrown)
  Attempt { needle, dice: thrown }
}

// Each die has had one draw of its own, from as many numbers as it has sides, and each number is
// one face. So if the draws are fair, every roll that the chart counts is equally likely.
pub spec fn is_thrown(dice: [Die], thread: [Sides]) -> Bool {
  dice.map(die => die.sides) == thread
    and Random.below.calls.size == thread.size
    and every at, draw in Random.below.calls {
      draw.args.n == thread[at] and draw.result == dice[at].face - 1
    }
}

fn throw(thread: [Sides]) -> List<Die> {
  claim is_thrown(result, thread)

  thread.map(sides => Die { sides, face: 1 + Random.below(sides) })
}

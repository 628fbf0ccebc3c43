// Rolls the thread. This is the one place where faces come from.
import ./game { Die, Game }
import ./ledger { Attempt }
import ./rope { Sides }

// A thread that can't fit would only waste rope, so it can't be rolled. A splice is one strand.
pub fn can_roll(day: Game) -> Bool {
  claim result
    == (day.offered() is some(next)
      and day.start() + day.thread().size <= next.high()
      and next.low <= day.start() + day.thread().sum()
      and (not day.is_open() or day.thread().size == 1))

  if day.is_open() and day.thread().size != 1 { return false }
  day.offered() is some(needle) and needle.odds(day.thread(), start: day.start()).fitting > 0
}

// Returns the roll that it has recorded in the day, or none if the thread can't be rolled.
pub fn roll(edit day: Game) -> Attempt? {
  claim (result is not none) == can_roll(old day)
  claim if result is none { identical(day, old day) }
  claim day.outcomes.starts_with(old day.outcomes) and day.needles == old day.needles
  claim if result is some(attempt) {
    attempt.needle == (old day).offered()
      and attempt.start == game.total(old day.open_roll)
      and game.records_roll(old day, attempt.dice, day)
      and is_thrown(attempt.dice, (old day).thread())
  }

  // It takes just the thread, and Reset can't bring that back.
  claim if result is not none {
    day.strands == (old day.strands).filter(strand => not strand.is_picked) and not day.can_reset()
  }

  if not can_roll(day) { return none }
  needle = try day.offered()
  attempt = Attempt { needle, dice: throw(day.thread()), start: day.start() }
  day.roll(attempt.dice)
  attempt
}

// Each die has had one draw of its own, from as many numbers as it has sides, and each number is
// one face. So if the draws are fair, every roll that the chart counts is equally likely.
pub spec fn is_thrown(dice: [Die], thread: [Sides]) -> Bool {
  dice.map(die => die.sides) == thread
    and Random.below.calls.size == thread.size
    and every at, draw in Random.below.calls {
      draw.args.n == thread[at] and draw.result == dice[at].face - 1
    }
}

fn throw(thread: [Sides]) -> List<Die> {
  claim is_thrown(result, thread)

  thread.map(sides => Die { sides, face: 1 + Random.below(sides) })
}

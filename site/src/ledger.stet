// Works out what each needle earned from how its dice fell.
import ./game { Die, Game, Outcome }
import ./needles { Fit, Needle }
import ./odds { Odds }
import ./rope { Sides }

pub data Attempt { needle: Needle, dice: List<Die> }

pub fn Attempt.thread(self) -> List<Sides> { @dice.map(die => die.sides) }

pub fn Attempt.odds(self) -> Odds { @needle.odds(@thread()) }

pub fn Attempt.total(self) -> Int { @dice.sum(die => die.face) }

pub fn Attempt.fit(self) -> Fit { @needle.fit(@total()) }

pub fn Attempt.coins(self) -> Int {
  spec offset = @dice.sum(die => die.face) - @needle.low
  claim result == if 0 <= offset < @needle.kind.width { @needle.kind.coins } else { 0 }

  if @fit() == :through { @needle.kind.coins } else { 0 }
}

pub fn attempts(day: Game) -> List<Attempt> {
  var found = List<Attempt>()
  for at, outcome in day.outcomes {
    if outcome is :rolled(dice) { found.push(Attempt { needle: day.needles[at], dice }) }
  }

  found
}

pub fn coins(day: Game) -> Int { attempts(day).sum(attempt => attempt.coins()) }

// What the same threads would earn on average, which tells skill apart from luck.
pub fn expected_coins(day: Game) -> F64 {
  var expected = 0.0
  for attempt in attempts(day) {
    expected += attempt.odds().chance() * F64(attempt.needle.kind.coins)
  }

  expected
}

// A needle is `at_risk` if rolling the thread as it stands would put it out of reach.
pub type Standing =
  | offered
  | waiting
  | at_risk
  | out_of_reach
  | passed
  | threaded(total: Int)
  | missed(total: Int)

pub fn standing(day: Game, at: Int) -> Standing {
  needle = day.needles[at]
  if day.outcomes.get(at) is some(outcome) { return final_standing(needle, outcome) }
  if at == day.outcomes.size { return :offered }
  if not needle.is_in_reach(day.strands) { return :out_of_reach }
  if needle.is_in_reach(rope.spare(day.strands)) { :waiting } else { :at_risk }
}

fn final_standing(needle: Needle, outcome: Outcome) -> Standing {
  match outcome {
    :passed => :passed
    :out_of_reach => :out_of_reach
    :rolled(dice) => {
      attempt = Attempt { needle, dice }
      if attempt.fit() == :through { :threaded(attempt.total()) } else { :missed(attempt.total()) }
    }
  }
}

// Works out what each needle earned from how its dice fell.
import ./game { Die, Game }
import ./needles { Fit, Needle }
import ./odds { Odds }
import ./rope { Sides }

pub data Attempt { needle: Needle, dice: List<Die> }

pub fn Attempt.thread(self) -> List<Sides> { @dice.map(die => die.sides) }

pub fn Attempt.odds(self) -> Odds { @needle.odds(@thread()) }

pub fn Attempt.total(self) -> Int { @dice.sum(die => die.face) }

pub fn Attempt.fit(self) -> Fit { @needle.fit(@total()) }

pub fn Attempt.coins(self) -> Int {
  spec offset = @dice.sum(die => die.face) - @needle.low
  claim result == if 0 <= offset < @needle.kind.width { @needle.kind.coins } else { 0 }

  if @fit() == :through { @needle.kind.coins } else { 0 }
}

pub fn attempts(day: Game) -> List<Attempt> {
  var found = List<Attempt>()
  for at, outcome in day.outcomes {
    if outcome is :rolled(dice) { found.push(Attempt { needle: day.needles[at], dice }) }
  }

  found
}

pub fn coins(day: Game) -> Int { attempts(day).sum(attempt => attempt.coins()) }

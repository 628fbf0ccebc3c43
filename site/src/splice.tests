// The rules of a splice, from the first roll to the coins.
import json
import ./dice
import ./game { Game, Outcome, Refusal }
import ./helpers { down_to, first_day, roll, sail_open }
import ./ledger { Standing, standing }
import ./rope { total_sides }

// The needle on offer, the sides of rope and the splits.
fn stock(day: Game) -> (Text, Int, Int) {
  (day.offered()?.kind.title else "none", total_sides(day.strands), day.splits)
}

test "a short roll leaves the needle open, and a splice into the eye pays half" {
  var day = sail_open()
  expect standing(day, 0) == :open(3) and stock(day) == ("Sail", 80, 3)
  day.make(:toggle(0))
  expect dice.can_roll(day)
  day.make(:split(0, 10))
  expect dice.roll(edit day) is none
  roll(edit day, [0], [6])
  expect standing(day, 0) == :spliced(10) and ledger.coins(day) == 3
  expect stock(day) == ("Sack", 70, 5)
}

test "a splice that misses is final, whether it's short or long" {
  (face, total) = each((2, 6), (11, 15))
  var day = sail_open().after(:split(0, 9))
  roll(edit day, [1], [face])
  expect standing(day, 0) == :missed(total) and ledger.coins(day) == 0
  expect stock(day) == ("Sack", 69, 5) and not day.is_open()
}

test "a first roll that's through or too long settles the needle at once" {
  (face, wanted) = each((7, Standing.threaded(7)), (15, Standing.missed(15)))
  var day = first_day()
  roll(edit day, [0], [face])
  expect standing(day, 0) == wanted and stock(day) == ("Sack", 80, 6)
}

test "letting go keeps the rope, and makes it a miss" {
  var day = sail_open()
  day.pass()
  expect standing(day, 0) == :missed(4) and stock(day) == ("Sack", 80, 6)
}

test "scraps can be twisted to close the gap, and can't be trimmed so that they won't" {
  var day = down_to(:pearl, [10, 3, 2])
  roll(edit day, [0], [6])
  expect standing(day, 6) == :open(4)
  for picks in [
    day.after(:toggle(0)),
    day.after(:toggle(1)),
    day.after(:toggle(0)).after(:toggle(1)),
  ] {
    expect not dice.can_roll(picks)
  }

  day.make(:twist(0, 1))
  expect day.after(:trim(0, 4)).strands[0].sides == 4
  expect day.make(:trim(0, 3)) fails Refusal.needle_out_of_reach
  roll(edit day, [0], [5])
  expect ledger.coins(day) == 13 and day.offered() is none
}

test "a needle stays open just while the rope is as long as the gap" {
  (face, wanted) = each((5, Standing.open(5)), (4, Standing.missed(4)))
  var day = down_to(:pearl, [10, 3, 2])
  roll(edit day, [0], [face])
  expect standing(day, 6) == wanted and (day.offered() is none) == (face == 4)
}

test "later needles are at risk from a splice, and are skipped only once it's rolled" {
  var day = down_to(:quilting, [14, 6, 4])
  roll(edit day, [0], [9])
  day.make(:toggle(1))
  expect [5, 6].map(at => standing(day, at)) == [:at_risk, :at_risk] and day.outcomes.size == 4
  var let_go = copy day
  let_go.pass()
  expect stock(let_go) == ("Silk", 10, day.splits + 3)
  roll(edit day, [1], [3])
  expect ledger.coins(day) == 8 and day.outcomes[5..] == [Outcome.out_of_reach, :out_of_reach]
}

test "letting go can be taken back, but neither roll can be, or be thrown again" {
  open = sail_open()
  var let_go = sail_open(), spliced = sail_open(), again = sail_open(), other = first_day()
  let_go.pass()
  roll(edit spliced, [0], [6])
  roll(edit again, [0], [7])
  roll(edit other, [0], [5])
  expect open.keeps_rolls_of(let_go)
    and let_go.keeps_rolls_of(open)
    and spliced.keeps_rolls_of(open)
  expect not first_day().keeps_rolls_of(open) and not other.keeps_rolls_of(open)
  expect not open.keeps_rolls_of(spliced) and not let_go.keeps_rolls_of(spliced)
  expect not again.keeps_rolls_of(spliced) and not other.keeps_rolls_of(let_go)
}

test "a saved day can't have an open or spliced roll that wasn't short, or rope that it has rolled" {
  var spliced = sail_open()
  roll(edit spliced, [0], [6])
  saved = json.encode(each(sail_open(), spliced))
  expect json.try_decode<Game>(saved.replace(`"face":4`, `"face":6`)) is not none
  expect json.try_decode<Game>(saved.replace(`"face":4`, `"face":7`)) is none
  expect json.try_decode<Game>(saved.replace(`"strands":[`, `"strands":[{"sides":2},`)) is none
}

import ./helpers { other_day }

test "a die of any size shows each of its faces about as often as the others" {
  sides = each(2..=20)
  faces = throw(List<Sides>.filled(sides * 400, sides)).map(die => die.face)
  for face in 1..=sides { expect 300 <= faces.count(it => it == face) <= 500 }
}

test "each die takes its own draw, in order" {
  for draw in [19, 0, 4] { Random.below.answer_next(draw) }

  expect throw([20, 2, 7]).map(die => (die.sides, die.face)) == [(20, 20), (2, 1), (7, 5)]
}

test "a thread that's empty, too short or too long for any roll to fit isn't rolled" {
  empty = other_day().after(:toggle(0))
  short = other_day().after(:trim(0, 6))
  var long = other_day()
  for _ in 0..3 { long.pass() }

  // The eye is 6 to 10, and these are 11 strands.
  long.make(:toggle(1))
  for at in 0..9 { long.make(:split(at, 2)) }

  var day = each(empty, short, long)
  expect roll(edit day) is none and Random.below never called
}

import ./game { Die }
import ./helpers { other_day, sail_open }
import ./needles { EyeStart }
import ./rope { Sides }

test "the giant's advice follows the odds" {
  day = other_day()
  expect on_bench(day, :split).words.contains("Press the red rope")
  expect on_bench(day.after(:toggle(0)), :split).words.starts_with("6 coins to mend")
  expect on_bench(day.after(:toggle(1)), :split).words.starts_with("That runs long")
  expect on_bench(day.after(:trim(0, 8)), :split).words.starts_with("That falls short")
  halves = day.after(:split(0, 10))
  expect on_bench(halves, :split).words.contains("Another split")
  expect on_bench(halves.after(:split(1, 5)).after(:split(0, 5)), :split).words
    .contains("fine thread")
}

test "he doesn't suggest a split when there are none left" {
  var day = other_day()
  for at in [4, 3, 2] { day.make(:split(at, 10)) }

  expect on_bench(day, :split).words == "It'll take some luck, but it could go through."
}

test "he's glad only of a thread that went through" {
  moods = [6, 7, 15].map(face => {
    on_landing(Attempt {
      needle: Needle { kind: :sail, low: 7 },
      dice: [Die { sides: 20, face }],
    }).mood
  })

  expect moods == [:glum, :glad, :glum]
}

// A fresh day with this thread picked, and a split in hand.
fn day_with(low: EyeStart, thread: [Sides]) -> Game {
  var day = Game([low, 6, 12, 6, 11, 8, 10])
  for at, sides in thread {
    if at > 0 { day.make(:toggle(at)) }
    if sides < 20 { day.make(:trim(at, sides)) }
  }

  day
}

test "he suggests a split for d18 + d2, but not for 2d8 + d4, which none improves" {
  expect on_bench(day_with(6, [18, 2]), :split).words.contains("Another split")
  expect on_bench(day_with(6, [8, 8, 4]), :split).words
    == "It'll take some luck, but it could go through."
}

// Goes through every roll, and returns how many fit a Sail, and how many there are.
fn tally(low: Int, thread: [Int]) -> (Int, Int) {
  var totals: List<Int> = [0]
  for sides in thread {
    totals = totals.flat_map(total => List.filled_by(sides, at => total + at + 1))
  }

  (totals.count(total => low <= total < low + 8), totals.size)
}

type Thread = List<Sides> where 1 <= it.size <= 3

test "he suggests a split only if a list of every roll shows that one helps" (
  low: EyeStart,
  thread: Thread,
) {
  dice = thread.map(sides => Int(sides))
  (fitting, rolls) = tally(low, dice)
  var helps = false
  for at, sides in dice {
    for cut in 2..sides - 1 {
      (next_fitting, next_rolls) = tally(low, dice[..at] + [cut, sides - cut] + dice[at + 1..])
      if next_fitting * rolls > fitting * next_rolls { helps = true }
    }
  }

  day = day_with(low, thread)
  expect would_split_help(day, day.needles[0]) == helps
  expect helps or not on_bench(day, :split).words.contains("split")
}

test "his advice on a splice follows the odds of the first total plus one strand" {
  day = sail_open()
  expect on_bench(day, :split).words.starts_with("Short by 3.")
  picked = day.after(:toggle(0))
  expect on_bench(picked, :split).words.starts_with("That splice runs long.")
  expect on_bench(picked.after(:split(0, 10)), :split).words.contains("only knot on one")
  expect [2, 3, 10].map(sides => on_bench(picked.after(:trim(0, sides)), :split).words) == [
    "Even knotted on, that won't reach.",
    "It'll take some luck, but the splice could go through.",
    "Now that's a fine splice.",
  ]
}

test "he's glad of a splice only if the two rolls add up to the eye" {
  remarks = [2, 3, 11].map(face => {
    on_landing(Attempt {
      needle: Needle { kind: :sail, low: 7 },
      dice: [Die { sides: 20, face }],
      start: 4,
    })
  })

  expect remarks.map(remark => remark.mood) == [:glum, :glad, :glum]
  expect remarks.all(remark => remark.words.contains("knot"))
}

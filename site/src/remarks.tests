import ./game { Die }
import ./helpers { new_day }

test "the giant's advice follows the odds" {
  day = new_day()
  expect on_bench(day).words.contains("Press the red rope")
  expect on_bench(day.after(:toggle(0))).words.starts_with("6 coins to mend")
  expect on_bench(day.after(:toggle(1))).words.starts_with("That runs long")
  expect on_bench(day.after(:trim(0, 8))).words.starts_with("That falls short")
  halves = day.after(:split(0, 10))
  expect on_bench(halves).words.contains("Another split")
  expect on_bench(halves.after(:split(1, 5)).after(:split(0, 5))).words.contains("fine thread")
}

test "he doesn't suggest a split when there are none left" {
  var day = new_day()
  for at in [4, 3, 2] { day.make(:split(at, 10)) }

  expect on_bench(day).words == "It'll take some luck, but it could go through."
}

test "he's glad only of a thread that went through" {
  moods = [6, 7, 15].map(face => {
    on_landing(Attempt {
      needle: Needle { kind: :sail, low: 7 },
      dice: [Die { sides: 20, face }],
    }).mood
  })

  expect moods == [:glum, :glad, :glum]
}

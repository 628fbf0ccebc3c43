import ./game { Die }
import ./helpers { down_to, roll }
import ./needles { Kind }

test "the verdict says which side of the eye a roll missed on, and by how much" {
  needle = Needle { kind: :silk, low: 9 }
  expect [7, 9, 11, 14].map(face => verdict(Attempt { needle, dice: [Die { sides: 20, face }] }))
    == [
      "Too short by 2.",
      "Through the eye! You earn 21 coins.",
      "Through the eye! You earn 21 coins.",
      "Too long by 3.",
    ]
}

type Scraps = List<Sides> where 1 <= it.size <= 3

test "there's no need to save rope only if no roll of any strand could leave a use for the rest" (
  kind: Kind,
  scraps: Scraps,
  is_open: Bool,
) {
  // Every needle is in reach until the first strand is rolled, and a 1 is short of them all.
  var day = down_to(kind, [12] + scraps.map(sides => Int(sides)))
  if is_open { roll(edit day, [0], [1]) }
  if day.offered() is none or not spare_rope(day).contains("no need to save") { return }
  for at, strand in day.strands {
    for face in 1..=strand.sides {
      var after = copy day
      roll(edit after, [at], [face])
      expect after.offered() is none
    }
  }
}

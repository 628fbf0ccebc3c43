import ./game { Die }
import ./needles { Needle }

test "the verdict says which side of the eye a roll missed on, and by how much" {
  needle = Needle { kind: :silk, low: 9 }
  expect [7, 9, 11, 14].map(face => verdict(Attempt { needle, dice: [Die { sides: 20, face }] }))
    == [
      "Too short by 2.",
      "Through the eye! You earn 21 coins.",
      "Through the eye! You earn 21 coins.",
      "Too long by 3.",
    ]
}

part of odds

// The sum of the `width` counts that come just before `total`.
spec fn window(counts: [Int], width: Int, total: Int) -> Int {
  if width < 1 { return 0 }
  count = if 0 <= total - width < counts.size { counts[total - width] } else { 0 }
  count + window(counts, width - 1, total)
}

proof fn window_is_ways(dice: [Sides], counts: [Int], face: Int, total: Int) {
  require counts.size == dice.sum() + 1
  require every at, count in counts { count == ways(dice, at) }
  claim window(counts, face, total) == ways_with(dice, face, total)

  if face >= 1 {
    possible_totals(dice, total - face)
    window_is_ways(dice, counts, face - 1, total)
  }
}

// Dice can make every total from all ones to all their top faces, and no other. So no roll is left
// off either end of the counts.
pub proof fn possible_totals(dice: [Sides], total: Int) {
  decreases (dice.size, 0)
  claim ways(dice, total) >= 0
  claim (ways(dice, total) > 0) == (dice.size <= total <= dice.sum())

  if dice.size > 0 {
    possible_totals_with(dice[..dice.size - 1], dice[dice.size - 1], total)
  }
}

proof fn possible_totals_with(dice: [Sides], face: Int, total: Int) {
  decreases (dice.size, max(face, 0))
  claim ways_with(dice, face, total) >= 0
  claim (ways_with(dice, face, total) > 0) == (face >= 1 and dice.size < total <= dice.sum() + face)

  if face >= 1 { possible_totals_with(dice, face - 1, total) }
}

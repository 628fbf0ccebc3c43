part of odds

// The sum of the `width` counts that come just before `total`.
spec fn window(counts: [Int], width: Int, total: Int) -> Int {
  if width < 1 { return 0 }
  count = if 0 <= total - width < counts.size { counts[total - width] } else { 0 }
  count + window(counts, width - 1, total)
}

proof fn window_is_ways(dice: [Sides], counts: [Int], face: Int, total: Int) {
  require counts.size == dice.sum() + 1
  require every at, count in counts { count == ways(dice, at) }
  claim window(counts, face, total) == ways_with(dice, face, total)

  if face >= 1 {
    possible_totals(dice, total - face)
    window_is_ways(dice, counts, face - 1, total)
  }
}

// Dice can make every total from all ones to all their top faces, and no other. So no roll is left
// off either end of the counts.
pub proof fn possible_totals(dice: [Sides], total: Int) {
  decreases (dice.size, 0)
  claim ways(dice, total) >= 0
  claim (ways(dice, total) > 0) == (dice.size <= total <= dice.sum())

  if dice.size > 0 {
    possible_totals_with(dice[..dice.size - 1], dice[dice.size - 1], total)
  }
}

proof fn possible_totals_with(dice: [Sides], face: Int, total: Int) {
  decreases (dice.size, max(face, 0))
  claim ways_with(dice, face, total) >= 0
  claim (ways_with(dice, face, total) > 0) == (face >= 1 and dice.size < total <= dice.sum() + face)

  if face >= 1 { possible_totals_with(dice, face - 1, total) }
}

// The number of rolls whose total is at most `last`.
spec fn ways_up_to(dice: [Sides], last: Int) -> Int {
  if last < 0 { 0 } else { ways_up_to(dice, last - 1) + ways(dice, last) }
}

spec fn ways_with_up_to(dice: [Sides], face: Int, last: Int) -> Int {
  if last < 0 {
    0
  } else {
    ways_with_up_to(dice, face, last - 1) + ways_with(dice, face, last)
  }
}

// The counts for all the totals add up to the product of the sides.
proof fn totals_add_up(dice: [Sides], last: Int) {
  require last >= dice.sum()
  decreases (dice.size, 0)
  claim ways_up_to(dice, last) == product(dice)

  if dice.size > 0 {
    last_die_apart(dice, last)
    totals_add_up_with(dice[..dice.size - 1], dice[dice.size - 1], last)
  } else {
    no_dice_roll_once(dice, last)
  }
}

// Each face of one more die goes with every roll of the others.
proof fn totals_add_up_with(dice: [Sides], face: Int, last: Int) {
  require face >= 0 and last >= dice.sum() + face
  decreases (dice.size, face + 1)
  claim ways_with_up_to(dice, face, last) == product(dice) * face

  top_face_apart(dice, face, last)
  if face >= 1 {
    totals_add_up(dice, last - face)
    totals_add_up_with(dice, face - 1, last)
  }
}

proof fn no_dice_roll_once(dice: [Sides], last: Int) {
  require dice.size == 0 and last >= 0
  claim ways_up_to(dice, last) == 1
}

proof fn last_die_apart(dice: [Sides], last: Int) {
  require dice.size > 0
  claim ways_up_to(dice, last) == ways_with_up_to(dice[..dice.size - 1], dice[dice.size - 1], last)
}

proof fn top_face_apart(dice: [Sides], face: Int, last: Int) {
  claim ways_with_up_to(dice, face, last)
    == if face < 1 {
      0
    } else {
      ways_up_to(dice, last - face) + ways_with_up_to(dice, face - 1, last)
    }

  if last >= 0 {
    possible_totals(dice, last - face)
    top_face_apart(dice, face, last - 1)
  }
}

proof fn counts_fit(dice: [Sides], total: Int) {
  require dice.sum() <= most_sides_counted and total <= dice.sum()
  claim 0 <= ways(dice, total) <= most_rolls and ways_up_to(dice, total) <= most_rolls
  claim product(dice) <= most_rolls

  possible_totals(dice, total)
  more_totals_have_more_rolls(dice, -1, total - 1)
  more_totals_have_more_rolls(dice, total, dice.sum())
  totals_add_up(dice, dice.sum())
  threes_are_best(dice)
  more_sides_have_more_rolls(dice.sum(), most_sides_counted)
}

proof fn more_totals_have_more_rolls(dice: [Sides], last: Int, later: Int) {
  decreases max(later - last, 0)
  claim if last <= later { ways_up_to(dice, last) <= ways_up_to(dice, later) }

  if last < later {
    possible_totals(dice, later)
    more_totals_have_more_rolls(dice, last, later - 1)
  }
}

// The way to get the most rolls out of some rope is to cut it into d3s.
spec fn best_product(sides: Int) -> Int {
  claim result >= 1

  if sides <= 4 { max(sides, 1) } else { 3 * best_product(sides - 3) }
}

proof fn threes_are_best(dice: [Sides]) {
  claim product(dice) <= best_product(dice.sum())

  if dice.size > 0 {
    others = dice[..dice.size - 1]
    threes_are_best(others)
    no_die_does_better(others.sum(), dice[dice.size - 1])
  }
}

proof fn no_die_does_better(sides: Int, die: Int) {
  require sides >= 0 and die >= 2
  decreases sides + die
  claim best_product(sides) * die <= best_product(sides + die)

  if sides > 4 {
    no_die_does_better(sides - 3, die)
  } else if die > 4 {
    no_die_does_better(sides, die - 3)
  }
}

proof fn more_sides_have_more_rolls(sides: Int, more: Int) {
  require sides <= more
  claim best_product(sides) <= best_product(more)

  if sides > 4 { more_sides_have_more_rolls(sides - 3, more - 3) }
}

// Counts the ways in which some dice can fall. The counts are exact, and nothing is sampled.
import ./rope { Sides }

part proofs/odds

// Dice with this many sides between them have at most this many rolls, so no count overflows.
pub const most_sides_counted = 100
const most_rolls = 7_412_080_755_407_364

// The number of rolls of these dice that add up to `total`.
pub spec fn ways(dice: [Sides], total: Int) -> Int {
  decreases (dice.size, 0)

  if dice.size > 0 {
    return ways_with(dice[..dice.size - 1], dice[dice.size - 1], total)
  }

  if total == 0 { 1 } else { 0 }
}

// The same, for these dice and one more, which shows anything from 1 to `face`.
spec fn ways_with(dice: [Sides], face: Int, total: Int) -> Int {
  decreases (dice.size, max(face, 0))

  if face < 1 { return 0 }
  ways(dice, total - face) + ways_with(dice, face - 1, total)
}

// The number of rolls of these dice, whatever they add up to.
pub spec fn product(dice: [Sides]) -> Int {
  claim result >= 1

  if dice.size == 0 { 1 } else { product(dice[..dice.size - 1]) * dice[dice.size - 1] }
}

// `counts` has the number of rolls that give each total, from 0 up to the highest. The other fields
// say how many rolls fall below a range, inside it and above it.
pub data Odds { counts: List<Int>, short: Int = 0, fitting: Int = 0, long: Int = 0 }

pub fn Odds.new(dice: [Sides], low: Int, high: Int) -> Odds {
  require low <= high
  require dice.sum() <= most_sides_counted
  claim never panics
  claim result.counts.size == dice.sum() + 1
  claim every total, count in result.counts { count == ways(dice, total) }
  claim result.short == ways_between(dice, 0, low - 1, dice.sum())
  claim result.fitting == ways_between(dice, low, high, dice.sum())
  claim result.long == ways_between(dice, high + 1, dice.sum(), dice.sum())

  // Every percentage and every bar is divided by this.
  claim result.rolls() == product(dice)
  claim result.short >= 0 and result.fitting >= 0 and result.long >= 0
  claim (result.fitting > 0) == (dice.size <= high and low <= dice.sum())

  proof totals_add_up(dice, dice.sum())
  proof counts_fit(dice, 0)
  counts = count_rolls(dice)
  var short = 0, fitting = 0, long = 0
  for total, count in counts {
    // Each of the three holds its share of the totals so far, and none is left out.
    invariant short == ways_between(dice, 0, low - 1, total - 1)
    invariant fitting == ways_between(dice, low, high, total - 1)
    invariant long == ways_between(dice, high + 1, dice.sum(), total - 1)
    invariant short + fitting + long == ways_up_to(dice, total - 1)
    invariant short >= 0 and fitting >= 0 and long >= 0
    invariant (fitting > 0) == (max(low, dice.size) <= min(high, total - 1))

    proof possible_totals(dice, total)
    proof counts_fit(dice, total)
    if total < low {
      short += count
    } else if total <= high {
      fitting += count
    } else {
      long += count
    }
  }

  Odds { counts, short, fitting, long }
}

// Adds up the ways to roll each total from 0 to `last` that lies between `low` and `high`.
pub spec fn ways_between(dice: [Sides], low: Int, high: Int, last: Int) -> Int {
  if last < 0 { return 0 }
  ways_between(dice, low, high, last - 1) + (if low <= last <= high { ways(dice, last) } else { 0 })
}

pub fn Odds.rolls(self) -> Int { @short + @fitting + @long }

// With no dice there's just one way to fall, and any die has more.
pub fn Odds.has_dice(self) -> Bool { @rolls() > 1 }

pub fn Odds.chance(self) -> F64 { F64(@fitting) / F64(@rolls()) }

// This compares the exact fractions, so that rounding can't make a tie look better.
pub fn Odds.beats(self, other: Odds) -> Bool {
  i128(@fitting) * other.rolls() > i128(other.fitting) * @rolls()
}

fn count_rolls(dice: [Sides]) -> List<Int> {
  proved require dice.sum() <= most_sides_counted
  claim never panics
  claim result.size == dice.sum() + 1
  claim every total, count in result { count == ways(dice, total) }

  var counts: List<Int> = [1]
  for at, sides in dice {
    // The counts are right for the dice so far, and adding a die keeps them right.
    invariant every total, count in counts { count == ways(dice[..at], total) }

    prove every total in 0..counts.size + sides {
      window(counts, sides, total) == ways(dice[..at + 1], total)
    } by {
      window_is_ways(dice[..at], counts, sides, total)
    }

    prove every total, count in counts { 0 <= count <= most_rolls } by {
      counts_fit(dice[..at], total)
    }

    counts = with_die(counts, sides)
  }

  counts
}

fn with_die(counts: [Int], sides: Sides) -> List<Int> {
  proved require counts.size <= most_sides_counted + 1
  proved require every count in counts { 0 <= count <= most_rolls }
  claim never panics
  claim result.size == counts.size + sides
  claim every total, count in result { count == window(counts, sides, total) }

  List.filled_by(counts.size + sides, total => ways_to_reach(counts, sides, total))
}

fn ways_to_reach(counts: [Int], sides: Sides, total: Int) -> Int {
  proved require total >= 0 and every count in counts { 0 <= count <= most_rolls }
  claim never panics
  claim result == window(counts, sides, total)

  var found = 0
  for face in 1..sides + 1 {
    invariant 0 <= found <= (face - 1) * most_rolls

    found += counts.get(total - face) else 0
  }

  found
}

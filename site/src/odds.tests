test "two six-sided dice make the familiar triangle" {
  odds = Odds([6, 6], 4, 7)
  expect odds.counts == [0, 0, 1, 2, 3, 4, 5, 6, 5, 4, 3, 2, 1]
  expect (odds.short, odds.fitting, odds.long, odds.rolls()) == (3, 18, 15, 36)
}

test "a range may lie wholly beyond the dice, or below them" {
  expect Odds([3, 2], 9, 12).short == 6
  expect Odds([2, 2, 2], 1, 2).long == 8
}

// Writes out every roll, as an odometer would, and returns the total of each.
fn every_total(dice: [Sides]) -> List<Int> {
  var faces = List.filled(dice.size, 1), totals = List<Int>()
  loop {
    totals.push(faces.sum())
    var at = 0
    while at < dice.size and faces[at] == dice[at] {
      faces[at] = 1
      at += 1
    }

    if at == dice.size { return totals }
    faces[at] += 1
  }
}

type Handful = List<Sides> where it.size <= 4

test "the counts match a list of every roll" (dice: Handful, low: Sides, width: Sides) {
  totals = every_total(dice)
  odds = Odds(dice, low, low + width)
  expect odds.rolls() == totals.size
  expect odds.short == totals.count(total => total < low)
  expect odds.fitting == totals.count(total => low <= total <= low + width)
  for wanted, count in odds.counts { expect count == totals.count(total => total == wanted) }
}

test "the most rolls that 100 sides can have are counted exactly" {
  var dice = List<Sides>.filled(32, 3)
  dice.push(4)
  expect Odds(dice, 60, 70).rolls() == 7_412_080_755_407_364
}

import json
import random
import ./helpers { other_day }

fn sizes(game: Game) -> List<Sides> { game.strands.map(strand => strand.sides) }

// If that leaves the needle open, this lets it go.
fn roll_ones(edit game: Game) {
  game.roll(game.thread().map(sides => Die { sides, face: 1 }))
  if game.is_open() { game.pass() }
}

test "a day begins with five d20s, three splits and the widest needle" {
  game = other_day()
  expect sizes(game) == [20, 20, 20, 20, 20] and game.thread() == [20] and game.splits == 3
  expect game.offered() == Needle { kind: :sail, low: 7 }
}

test "a fourth split is refused, though twists and trims are free" {
  var game = other_day()
  for at in 0..3 { game.make(:split(at, 5)) }

  expect game.make(:split(4, 10)) fails Refusal.no_splits
  game.make(:twist(0, 1))
  game.make(:trim(1, 2))
  expect game.thread() == [10, 2, 5] and game.splits == 0
}

test "a roll uses up just the thread, and unused splits carry over" {
  var game = other_day()
  game.make(:split(0, 12))
  game.make(:toggle(1))
  roll_ones(edit game)
  expect sizes(game) == [8, 20, 20, 20, 20] and game.splits == 5
  expect game.offered() == Needle { kind: :sack, low: 6 }
}

// Spends four of the d20s on the first needle.
fn down_to_one_strand() -> Game {
  var game = other_day()
  for at in 1..4 { game.make(:toggle(at)) }

  roll_ones(edit game)
  game
}

test "a trim can't put the needle on offer out of reach" {
  var game = down_to_one_strand()
  expect game.make(:trim(0, 5)) fails Refusal.needle_out_of_reach
  game.make(:trim(0, 6))
  expect sizes(game) == [6]
}

test "needles out of reach are skipped and bring no splits, but later ones are still offered" {
  var game = down_to_one_strand()
  game.make(:trim(0, 6))
  game.pass()
  expect game.offered() == Needle { kind: :darning, low: 6 } and game.splits == 9
  game.pass()
  expect game.offered() is none
  expect game.outcomes[1..4] == [:passed, :out_of_reach, :passed]
  expect game.make(:toggle(0)) fails Refusal.day_is_over
}

test "rolling all the rope ends the day" {
  var game = other_day()
  for at in 1..5 { game.make(:toggle(at)) }

  roll_ones(edit game)
  expect game.offered() is none and game.outcomes.count(it => it == :out_of_reach) == 6
}

fn random_move(edit generator: random.Rng, strands: Int) -> Move {
  index = generator.below(strands)
  match generator.below(4) {
    0 => :toggle(index)
    1 => :split(index, generator.below(12))
    2 => :trim(index, generator.below(20))
    else => :twist(index, generator.below(strands))
  }
}

test "any day can be played to its end, and saved and read back along the way" (seed: Int) {
  var game = Game(needles.deal_eyes(seed)), generator = random.new(seed)

  // Each needle has at most two rolls.
  for _ in 0..14 {
    if game.offered() is none { break }
    for _ in 0..8 {
      _ = game.make(random_move(edit generator, game.strands.size)) catch _ { continue }
    }

    if game.thread().is_empty() or (game.is_open() and game.thread().size > 1) {
      game.pass()
    } else {
      game.roll(game.thread().map(sides => Die { sides, face: 1 + generator.below(sides) }))
    }

    expect json.try_decode<Game>(json.encode(game)) == game
  }

  expect game.offered() is none
}

test "Reset gives the day as the last roll or pass left it, whatever moves came since" (seed: Int) {
  var game = Game(needles.deal_eyes(seed)), generator = random.new(seed)
  while game.offered() is not none {
    before = copy game
    for _ in 0..8 {
      expect game.after_reset() == before
      expect game.can_reset() == (game.strands != before.strands or game.splits != before.splits)
      _ = game.make(random_move(edit generator, game.strands.size)) catch _ { continue }
      expect json.try_decode<Game>(json.encode(game)) == game
    }

    if game.thread().is_empty() or (game.is_open() and game.thread().size > 1) {
      game.pass()
    } else {
      game.roll(game.thread().map(sides => Die { sides, face: 1 + generator.below(sides) }))
    }
  }

  expect not game.can_reset() and game.after_reset() == game
}

test "Reset takes back more moves than Undo can remember" {
  var game = other_day().after(:trim(4, 2))
  for _ in 0..1501 { game.make(:toggle(1)) }

  expect json.encode(game.after_reset()) == json.encode(other_day())
}

test "during a splice, Reset returns neither the rolled strand nor what was spent before the roll" {
  var game = other_day().after(:split(0, 8)).after(:toggle(1)).after(:trim(5, 4))
  game.roll([Die { sides: 8, face: 4 }])
  expect game.is_open() and not game.can_reset()
  reset = game.after(:toggle(0)).after(:split(0, 6)).after(:trim(2, 9)).after_reset()
  expect sizes(reset) == [12, 20, 20, 20, 4] and reset.thread().is_empty() and reset.splits == 2
  expect reset.open_roll == [Die { sides: 8, face: 4 }]
}

test "a saved day can't have Reset hand out rope or splits that the day never had" {
  var game = other_day().after(:trim(0, 9))
  roll_ones(edit game)
  (day, stock) = json.encode(game.after(:trim(0, 2))).cut_text("before_moves")
  honest = try stock
  expect json.try_decode<Game>("{day}before_moves{honest}") is not none
  forged = each(
    honest.replace(`"splits":6`, `"splits":7`),
    honest.replace(`"splits":6`, `"splits":5`),
    honest.replace(`"strands":[`, `"strands":[{"sides":2},`),
    honest.replace(`"sides":20`, `"sides":2`),
  )
  expect json.try_decode<Game>("{day}before_moves{forged}") is none
}

// The first release wrote this, at the end of a day with one split, one roll and six passes.
const saved_day = [
  `{"needles":[{"kind":"sail","low":7},{"kind":"sack","low":6},{"kind":"saddle","low":12},`,
  `{"kind":"darning","low":6},{"kind":"quilting","low":11},{"kind":"silk","low":8},`,
  `{"kind":"pearl","low":10}],"strands":[{"sides":20,"is_picked":false},`,
  `{"sides":20,"is_picked":false},{"sides":20,"is_picked":false},{"sides":20,"is_picked":false}],`,
  `"splits":23,"outcomes":[{"rolled":[{"sides":5,"face":1},{"sides":15,"face":1}]},`,
  `"passed","passed","passed","passed","passed","passed"]}`,
].join("")

test "a day that the first release saved can still be read" {
  expect json.try_decode<Game>(saved_day)?.splits == 23
}

test "a saved day can't have more splits than it was given, less those that it has used" {
  fresh = json.encode(other_day())
  expect json.try_decode<Game>(fresh.replace(`"splits":3`, each(`"splits":4`, `"splits":500`)))
    is none
  expect json.try_decode<Game>(saved_day.replace(`"splits":23`, `"splits":24`)) is none
}

test "a saved day can't have skipped a needle that its rope could fit" {
  spent = saved_day.replace(`"splits":23`, `"splits":0`)
  expect json.try_decode<Game>(spent) is not none
  expect json.try_decode<Game>(spent.replace(`"passed"]`, `"out_of_reach"]`)) is none
}

test "nor can Reset bring back rope that would fit a needle that was skipped" {
  var game = down_to_one_strand().after(:trim(0, 6))
  game.pass()
  (day, stock) = json.encode(game.after(:toggle(0))).cut_text("before_moves")
  honest = try stock

  // Saddle was skipped, and its eye starts at 12.
  (sides, is_read) = each((11, true), (12, false))
  forged = honest.replace(`"sides":6`, "\"sides\":{sides}")
  expect (json.try_decode<Game>("{day}before_moves{forged}") is not none) == is_read
}

test "a day keeps another's rolls if only moves and passes came between them" {
  var rolled = other_day(), rolled_again = other_day()
  roll_ones(edit rolled)
  rolled_again.roll([Die { sides: 20, face: 9 }])
  var passed = rolled.after(:split(0, 5))
  passed.pass()
  expect passed.keeps_rolls_of(rolled) and rolled.keeps_rolls_of(passed)
  expect not other_day().keeps_rolls_of(rolled) and not rolled_again.keeps_rolls_of(rolled)
}

// Turns counts and dice into the words that the page shows.
import ./dice
import ./game { Game, Refusal }
import ./ledger { Attempt, Standing }
import ./needles { Needle }
import ./rope { Move, Sides }

// Rounds to a tenth of a percent, but keeps "0%" for the impossible and "100%" for the certain.
pub fn percent(part: Int, whole: Int) -> Text {
  require 0 <= part <= whole and whole > 0
  claim (result == "0%") == (part == 0)
  claim (result == "100%") == (part == whole)

  tenths = tenths_of_percent(part, whole)
  if tenths == 0 and part > 0 { return "<0.1%" }
  if tenths == 1000 and part < whole { return ">99.9%" }
  if tenths % 10 == 0 { "{tenths / 10}%" } else { "{tenths / 10}.{tenths % 10}%" }
}

fn tenths_of_percent(part: Int, whole: Int) -> Int {
  proved require 0 <= part <= whole and whole > 0

  // It's never more than half a tenth from the exact figure.
  claim -whole < 2 * (result * whole - 1000 * part) <= whole
  claim 0 <= result <= 1000

  Int((i128(part) * 2000 + whole) / (i128(whole) * 2))
}

expect [percent(0, 7), percent(2, 3), percent(1, 16), percent(7, 7)]
  == ["0%", "66.7%", "6.3%", "100%"]

expect percent(1, 8000) == "<0.1%" and percent(7999, 8000) == ">99.9%"

// Writes dice as players do, with the largest first, as in "d8 + 2d4".
pub fn notation(thread: [Sides]) -> Text {
  var groups = List<Text>()
  for sides in reverse rope.fewest_sides..rope.most_sides + 1 {
    count = thread.count(die => die == sides)
    if count > 0 {
      groups.push(if count == 1 { "d{sides}" } else { "{count}d{sides}" })
    }
  }

  groups.join(" + ")
}

expect notation([2, 20, 4, 2]) == "d20 + d4 + 2d2"

pub table explain(refusal: Refusal, move: Move) -> Str {
  :day_is_over         | _            => "The day's work is done."
  :no_splits           | _            => "You're out of splits for this needle. You can still trim or twist."
  :needle_out_of_reach | _            => "That would leave too little rope to reach this needle."
  :impossible          | :split(_, _) => "That's too fine to split. Each strand needs at least 2 sides."
  :impossible          | :trim(_, _)  => "That's too fine to trim. A strand needs at least 2 sides."
  :impossible          | :twist(_, _) => "Those are too thick together. A strand has at most 20 sides."
  :impossible          | :toggle(_)   => "That strand is gone."
}

pub fn verdict(attempt: Attempt) -> Text {
  spec total = attempt.start + attempt.dice.sum(die => die.face)
  spec low = attempt.needle.low
  spec high = low + attempt.needle.kind.width - 1
  spec coins = attempt.needle.kind.coins / (if attempt.start == 0 { 1 } else { 2 })
  claim if total < low { result == "Too short by {low - total}." }
  claim if total > high { result == "Too long by {total - high}." }
  claim if low <= total <= high { result == "Through the eye! You earn {coins} coins." }

  match attempt.fit() {
    :short => "Too short by {attempt.needle.low - attempt.total()}."
    :through => "Through the eye! You earn {attempt.coins()} coins."
    :long => "Too long by {attempt.total() - attempt.needle.high()}."
  }
}

pub fn splice_offer(needle: Needle) -> Text {
  claim result == "A splice would pay {needle.kind.coins / 2} coins."

  "A splice would pay {needle.kind.splice_coins()} coins."
}

// Says why the splice can't be rolled, or is none if it can.
pub fn splice_obstacle(day: Game) -> Text? {
  require day.is_open()
  claim (result is none) == dice.can_roll(day)

  if dice.can_roll(day) { return none }
  match day.thread() {
    [] => "Pick one strand to splice on, or let it go."
    [sides] => "A d{sides} can't reach the eye. Pick a thicker strand, or twist two together."
    else => "A splice is just one strand, and {day.thread().size} are picked."
  }
}

// Says what the rope outside the thread is good for.
pub fn spare_rope(day: Game) -> Text {
  require day.outcomes.size < day.needles.size

  to_come = ledger.needles_to_come(day)
  if to_come == 0 and day.is_open() {
    return "It's the last needle, so there's no need to save any."
  }

  if to_come == 0 {
    return "It's the last needle, but a splice would need spare rope."
  }

  spare = rope.total_sides(day.strands) - day.thread().sum()
  "That leaves {spare} for {to_come.with_noun("more needle", "more needles")}."
}

pub fn describe(standing: Standing) -> Text {
  match standing {
    :offered => "On offer"
    :open(short_by) => "Open, short by {short_by}"
    :waiting => "To come"
    :at_risk => "Lost if you roll"
    :out_of_reach => "Out of reach"
    :passed => "Passed"
    :threaded(total) => "Threaded, {total}"
    :spliced(total) => "Spliced, {total}"
    :missed(total) => "Missed, {total}"
  }
}

pub table rank(coins: Int) -> Str {
  0..=19  => "All Thumbs"
  20..=39 => "Net Mender"
  40..=59 => "Journeyman"
  60..=79 => "Master Tailor"
  80..=99 => "Tailor to the Queen"
  else    => "Legend of the Harbor"
}

pub fn luck(earned: Int, expected: F64) -> Str {
  surplus = F64(earned) - expected
  if surplus > 8.0 { return "The dice were kind." }
  if surplus < -8.0 { "The dice were cruel." } else { "The dice were about fair." }
}

expect [50, 30, 45].map(earned => luck(earned, 40.0))
  == ["The dice were kind.", "The dice were cruel.", "The dice were about fair."]

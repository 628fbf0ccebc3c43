// What the giant says and how he looks. He's the game's tutor, so he goes by the odds.
import ./game { Game }
import ./ledger { Attempt }
import ./needles { Needle }
import ./rope
import ./tools { Tool }

pub type Mood = calm | worried | straining | glad | glum
pub data Remark { mood: Mood, words: Text }

fn say(mood: Mood, words: Str) -> Remark { Remark { mood, words } }

pub const on_tumble = say(:straining, "Nobody breathe…")

pub fn on_landing(attempt: Attempt, is_open: Bool = false) -> Remark {
  job = attempt.needle.kind.job
  if is_open {
    return say(:worried, "Short! But a splice might save it yet.")
  }

  if attempt.is_splice() {
    if attempt.fit() == :through { return say(:glad, "The knot holds! That's {job} mended.") }
    return say(:glum, "A good knot, wasted. So much for {job}.")
  }

  if attempt.fit() == :through { return say(:glad, "Ha! That's {job} mended.") }
  if attempt.odds().chance() >= 0.7 { return say(:glum, "And it was such a good thread, too.") }
  say(:glum, "Blast these thumbs. So much for {job}.")
}

pub fn on_bench(day: Game, tool: Tool) -> Remark {
  needle = day.offered() else return on_takings(ledger.coins(day))
  if day.is_open() { return on_splice(day, needle) }
  if day.thread().is_empty() {
    return say(
      :calm,
      "{needle.kind.coins} coins to mend {needle.kind.job}. Which dice can I spare?",
    )
  }

  if day.outcomes.is_empty() and day.thread() == [20] and would_split_help(day, needle) {
    advice = if tool == :split {
      "Press the red rope to split it"
    } else {
      "Choose Split, then press the red rope"
    }

    return say(:calm, "Only ship's rope to sew with! {advice}, and watch my odds.")
  }

  on_thread(day, needle)
}

fn on_thread(day: Game, needle: Needle) -> Remark {
  odds = needle.odds(day.thread())
  has_spare = day.strands.any(strand => not strand.is_picked)

  if odds.fitting == odds.rolls() { return say(:glad, "Even I can't miss with that.") }
  if odds.long * 2 > odds.rolls() {
    return say(:worried, "That runs long. It wants less rope in it.")
  }

  if odds.short * 2 > odds.rolls() {
    return say(
      :worried,
      if has_spare {
        "That falls short. Another die, perhaps?"
      } else {
        "That falls short, and it's all I have."
      },
    )
  }

  if odds.chance() >= 0.7 { return say(:calm, "Now that's a fine thread.") }
  if would_split_help(day, needle) {
    return say(:calm, "Still a bit frayed. Another split might tighten it.")
  }

  say(:calm, "It'll take some luck, but it could go through.")
}

// A splice is one strand, so he suggests neither another die nor a split, which would leave two.
fn on_splice(day: Game, needle: Needle) -> Remark {
  if day.thread().is_empty() {
    return say(:calm, "Short by {day.gap()}. Is half pay worth another strand?")
  }

  if day.thread().size > 1 {
    return say(:worried, "With these thumbs I can only knot on one.")
  }

  odds = needle.odds(day.thread(), start: day.start())
  if odds.fitting == 0 { return say(:worried, "Even knotted on, that won't reach.") }
  if odds.fitting == odds.rolls() { return say(:glad, "Even I can't miss with that splice.") }
  if odds.long * 2 >= odds.rolls() {
    return say(:worried, "That splice runs long. It wants a finer strand.")
  }

  if odds.chance() >= 0.7 { return say(:calm, "Now that's a fine splice.") }
  say(:calm, "It'll take some luck, but the splice could go through.")
}

// Whether one split that the player could make now would raise the thread's chance.
fn would_split_help(day: Game, needle: Needle) -> Bool {
  now = needle.odds(day.thread())
  for index, strand in day.strands {
    if not strand.is_picked { continue }
    for cut in rope.fewest_sides..=strand.sides / 2 {
      next = day.after(:split(index, cut)) catch _ { continue }
      if needle.odds(next.thread()).beats(now) { return true }
    }
  }

  false
}

fn on_takings(coins: Int) -> Remark {
  if coins >= 60 {
    return say(:glad, "Not bad for a man with thumbs like barrels!")
  }

  if coins >= 20 {
    return say(:calm, "That buys supper. There's more rope on the morning tide.")
  }

  say(:glum, "Mother always said I should have been a lighthouse.")
}

// Keeps the day and the best score in the browser.
import json
import router
import storage
import ./game { Game }
import ./ledger { Score }
import ./needles { EyeStart }
import ./play

// Everyone's first day is the same, and opens with an eye that one split of a d20 suits.
const first_day = Game([7, 6, 9, 6, 11, 8, 10])

// A day that's `accepted` is the one in play, even if the browser has no room for it yet. It's
// `too_early` while the page opens, and `out_of_date` if this tab was frozen and missed what
// another one saved. Its press was then meant for a day that's gone, so the tab only catches up.
pub type Answer = accepted | too_early | out_of_date

// The slots are in :unsent, which outlasts a killed browser. Earlier releases saved in :local,
// and what's there stands in until this one has saved its own.
var earlier_day = json.try_decode<Game>(Storage.get(:local, "day") else "") else first_day
var earlier_best = json.try_decode<Score>(Storage.get(:local, "best") else "") else 0

live day_slot =
  storage.slot("day", @earlier_day, area: :unsent, on.outside_change: play.forget_past())

live best_slot = storage.slot<Score>("best", @earlier_best, area: :unsent)
live is_unsaved = @day_slot.has_failed or @best_slot.has_failed

pub live day: Game = @day_slot.value
pub live best: Score = @best_slot.value

// After a crash the page opens on an older day, and the latest comes back a moment later, unless
// the page has saved by then. Nothing says that none is coming, so this waits a fixed time.
var is_opening = true

task wait_for_latest_day {
  await sleep(1s)
  @is_opening = false
}

// Every change within a day comes through here, and has to be proved to take back no roll.
pub fn save_step(seen: Game, next: Game) -> Answer {
  proved require game.keeps_rolls(seen, next)

  replace_day(seen, next)
}

pub fn save_new_day(eyes: [EyeStart]) -> Answer { replace_day(@day, Game(eyes)) }

fn replace_day(seen: Game, next: Game) -> Answer {
  if @is_opening { return :too_early }
  is_replaced = @day_slot.change(saved => replace_if_unchanged(edit saved, seen, next))
  if is_replaced { :accepted } else { :out_of_date }
}

// Counts the day's coins if it's over, and otherwise only retries a score that wasn't saved.
pub fn save_best() {
  is_over = @day.offered() is none
  if not is_over and not @best_slot.has_failed { return }
  coins = if is_over { ledger.coins(@day) } else { @best }

  // Another tab may have raised the saved score without this one hearing.
  @best_slot.change(saved => saved = max(saved, coins))
}

// A slot keeps a change that it couldn't save, but tries again only when it's next changed.
task save_again {
  run while @is_unsaved

  loop {
    await sleep(2s)
    seen = @day
    if save_step(seen, seen) == :accepted { save_best() } else { play.forget_past() }
  }
}

task ask_before_losing {
  run while @is_unsaved

  await router.ask_before_leaving("Your day hasn't been saved. Leave anyway?")
}

fn replace_if_unchanged(edit saved: Game, seen: Game, next: Game) -> Bool {
  claim result == (old saved == seen)
  claim saved == if result { next } else { old saved }

  if saved != seen { return false }
  saved = next
  true
}

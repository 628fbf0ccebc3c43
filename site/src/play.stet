// The game that's being played, and everything that changes it.
import json
import router
import storage
import extra/undo
import ./dice
import ./game { Game }
import ./hands
import ./ledger { Attempt, Score }
import ./needles { EyeStart }
import ./rope { Move }
import ./sound

// Everyone's first day is the same, and opens with an eye that one split of a d20 suits.
const first_day = Game([7, 6, 9, 6, 11, 8, 10])

// These are saved in :unsent, which outlasts a killed browser. Earlier releases saved them in
// :local, and what's there stands in until this one has saved its own.
var earlier_day = json.try_decode<Game>(Storage.get(:local, "day") else "") else first_day
var earlier_best = json.try_decode<Score>(Storage.get(:local, "best") else "") else 0

live saved_day = storage.slot("day", @earlier_day, area: :unsent, on.outside_change: forget_past())
pub live day: Game = @saved_day.value
live saved_best = storage.slot<Score>("best", @earlier_best, area: :unsent)
pub live best: Score = @saved_best.value
live is_unsaved = @saved_day.has_failed or @saved_best.has_failed
var history = undo.History<Game>.new()

// After a crash the page opens on an older day, and the latest comes back a moment later, unless
// the page has saved by then. Nothing says that none is coming, so this waits a fixed time.
var is_opening = true

task wait_for_latest_day {
  await sleep(1s)
  @is_opening = false
}

// A roll counts as soon as it's made, but the page lingers on it until the player moves on.
data Replay { before: Game, attempt: Attempt }
var replay: Replay? = none

pub live attempt: Attempt? = @replay?.attempt
pub live landed: Attempt? = if tumble.running { none } else { @attempt }

// The game that the bench and the chart show.
pub live shown: Game = @replay?.before else @day

// The game that the score comes from, which doesn't give a roll away while the dice are tumbling.
pub live settled: Game = if tumble.running { @shown } else { @day }

pub live is_at_bench = @replay is none and @day.offered() is not none
pub live can_undo = @history.can_undo()
pub live can_reset = @is_at_bench and @day.can_reset()

pub live can_roll = @is_at_bench and dice.can_roll(@day)

pub fn make(move: Move) {
  if not @is_at_bench { return }
  seen = @day
  next = seen.after(move)
  @history.record(seen)
  if go_to(seen, next) { sound.strum(next.thread()) }
}

pub fn reset_rope() {
  if not @can_reset { return }
  seen = @day
  @history.record(seen)
  _ = go_to(seen, seen.after_reset())
}

pub fn pass() {
  if not @is_at_bench { return }
  seen = @day
  var next = copy seen
  next.pass()
  @history.record(seen)
  _ = go_to(seen, next)
}

pub fn roll() {
  if not @is_at_bench { return }
  seen = @day
  var next = copy seen
  rolled = dice.roll(edit next) else return
  @replay = Replay { before: seen, attempt: rolled }
  @history.clear()
  if go_to(seen, next) { tumble() }
}

action tumble() {
  restart if running

  sound.rattle()
  await sleep(1100ms)
  if @attempt?.fit() == :through { sound.cheer() } else { sound.sigh() }
}

pub fn move_on() {
  if @landed is not none { @replay = none }
}

pub fn take_back() {
  seen = @day
  var earlier = copy seen
  if not @history.undo(edit earlier) { return }

  // Each roll clears the history, but no proof can see inside that.
  if not earlier.keeps_rolls_of(seen) { panic("Undo would take back a roll") }
  _ = go_to(seen, earlier)
}

pub fn start_new_day() { start(needles.deal_eyes(Random.below(1 << 32))) }

pub fn repeat_day() { start(@day.needles.map(needle => needle.low)) }

fn start(eyes: [EyeStart]) {
  forget_past()
  _ = save(@day, Game(eyes))
}

// Every change within a day comes through here, and has to be proved to take back no roll.
fn go_to(seen: Game, next: Game) -> Bool {
  proved require game.keeps_rolls(seen, next)

  save(seen, next)
}

// A tab that was frozen may have missed what another one saved. Its press was then meant for a day
// that's gone, so it only catches up, and this returns false. It also does while the page opens.
fn save(seen: Game, next: Game) -> Bool {
  if @is_opening or not @saved_day.change(saved => replace_if_unchanged(edit saved, seen, next)) {
    forget_past()
    return false
  }

  if next.offered() is none {
    record_best(ledger.coins(next))
  } else if @saved_best.has_failed {
    record_best(@best)
  }

  // Saving the same day again mustn't interrupt a cut or a twist.
  if next != seen { hands.call_off_move() }
  true
}

// A slot keeps a change that it couldn't save, but tries again only when it's next changed.
task save_again {
  run while @is_unsaved

  loop {
    await sleep(2s)
    seen = @day
    _ = go_to(seen, seen)
  }
}

task ask_before_losing {
  run while @is_unsaved

  await router.ask_before_leaving("Your day hasn't been saved. Leave anyway?")
}

fn replace_if_unchanged(edit saved: Game, seen: Game, next: Game) -> Bool {
  claim result == (old saved == seen)
  claim saved == if result { next } else { old saved }

  if saved != seen { return false }
  saved = next
  true
}

// This starts from the saved score, which another tab may have raised without this one hearing.
fn record_best(coins: Score) { @saved_best.change(score => score = max(score, coins)) }

fn forget_past() {
  @history.clear()
  @replay = none
  tumble.stop()
  hands.call_off_move()
}

// The game that's being played, and everything that the player can do to it.
import ./dice
import ./game { Game }
import ./hands
import ./history
import ./needles { EyeStart }
import ./replay
import ./rope { Move }
import ./saves
import ./sound

pub live day: Game = saves.day

// The game that the bench and the chart show.
pub live shown: Game = replay.day_before else @day

// The game that the score comes from, which doesn't give a roll away while the dice are tumbling.
pub live settled: Game = if replay.is_tumbling { @shown } else { @day }

pub live is_at_bench = replay.attempt is none and @day.offered() is not none
pub live can_reset = @is_at_bench and @day.can_reset()
pub live can_roll = @is_at_bench and dice.can_roll(@day)

pub fn make(move: Move) {
  if not @is_at_bench { return }
  seen = @day
  next = seen.after(move)
  history.record(seen)
  if go_to(seen, next) { sound.strum(next.thread()) }
}

pub fn reset_rope() {
  if not @can_reset { return }
  seen = @day
  history.record(seen)
  go_to(seen, seen.after_reset())
}

pub fn pass() {
  if not @is_at_bench { return }
  seen = @day
  var next = copy seen
  next.pass()
  history.record(seen)
  go_to(seen, next)
}

pub fn roll() {
  if not @is_at_bench { return }
  seen = @day
  var next = copy seen
  rolled = dice.roll(edit next) else return
  history.clear()
  if go_to(seen, next) { replay.start(seen, rolled) }
}

pub fn take_back() {
  seen = @day
  if history.step_back(seen) is some(earlier) { go_to(seen, earlier) }
}

pub fn start_new_day() { start(needles.deal_eyes(Random.below(1 << 32))) }

pub fn repeat_day() { start(@day.needles.map(needle => needle.low)) }

fn start(eyes: [EyeStart]) {
  forget_past()
  if saves.save_new_day(eyes) == :accepted { saves.save_best() }
}

// Carries on from the next day, and returns true, if that's accepted.
fn go_to(seen: Game, next: Game) -> ignorable Bool {
  proved require game.keeps_rolls(seen, next)

  if saves.save_step(seen, next) != :accepted {
    forget_past()
    return false
  }

  saves.save_best()
  hands.call_off_move()
  true
}

// This is for when the day has been replaced, whether here, by another tab or after a crash.
pub fn forget_past() {
  history.clear()
  replay.stop()
  hands.call_off_move()
}

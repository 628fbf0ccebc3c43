// A roll counts as soon as it's made, but the page lingers on it until the player moves on.
import ./game { Game }
import ./ledger { Attempt }
import ./sound

data Replay { before: Game, attempt: Attempt }
var playing: Replay? = none

// The roll that's in the tray, and the day as it was before that.
pub live attempt: Attempt? = @playing?.attempt
pub live day_before: Game? = @playing?.before

pub live is_tumbling = tumble.running
pub live landed: Attempt? = if @is_tumbling { none } else { @attempt }

pub fn start(before: Game, attempt: Attempt) {
  @playing = Replay { before, attempt }
  tumble()
}

action tumble() {
  restart if running

  sound.rattle()
  await sleep(1100ms)
  if @attempt?.fit() == :through { sound.cheer() } else { sound.sigh() }
}

// Leaves the tray, once the dice have landed.
pub fn move_on() {
  if @landed is not none { @playing = none }
}

pub fn stop() {
  @playing = none
  tumble.stop()
}

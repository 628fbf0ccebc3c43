// Small plucked sounds. A strand's pitch rises as it gets finer, as a real string's does.
import browser
import storage
import ./rope { Sides }

live saved_muting = storage.slot("muted", false)
pub live is_muted: Bool = @saved_muting.value

// A browser allows sound only after a press, so this is made for the first note.
var audio: AudioContext? = none

pub fn toggle_muting() { @saved_muting.set(not @is_muted) }

pub fn strum(thread: [Sides]) {
  for at, sides in thread { pluck(pitch(sides), F64(at) * 0.04, 0.35) }
}

pub fn rattle() {
  for bounce in 0..9 {
    pluck(F64(150 + bounce * 70 % 160), F64(bounce) * 0.11, 0.06)
  }
}

pub fn cheer() {
  for at, note in [523.3, 659.3, 784.0, 1046.5] { pluck(note, F64(at) * 0.09, 0.7) }
}

pub fn sigh() {
  for at, note in [220.0, 185.0, 146.8] { pluck(note, F64(at) * 0.16, 0.5) }
}

// The notes come from a pentatonic scale, so that any thread makes a pleasant chord.
fn pitch(sides: Sides) -> F64 {
  step = rope.most_sides - sides
  [98.0, 110.0, 130.8, 146.8, 164.8][step % 5] * F64(1 << (step / 5))
}

expect pitch(20) == 98.0 and pitch(10) == 392.0

fn pluck(frequency: F64, delay: F64, seconds: F64) {
  if @is_muted { return }
  if @audio is none and window.supports("AudioContext") { @audio = AudioContext() }
  context = @audio else return
  start = context.current_time + delay
  tone = OscillatorNode(context, frequency: frequency, type: :triangle)
  volume = GainNode(context)
  volume.gain.set_value_at_time(0.09, start)
  volume.gain.exponential_ramp_to_value_at_time(0.001, start + seconds)
  tone.connect(volume)
  volume.connect(context.destination)
  tone.start(start)
  tone.stop(start + seconds)
}

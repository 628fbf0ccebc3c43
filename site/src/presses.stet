// Hears every click before any control does, so that a press, or a double one, does just one thing.
import browser

// A press repeats another if it's within this many pixels, and begins within this many
// milliseconds.
const same_place = 24.0
const double_press_time = 500.0

// The presses that the latest one mustn't repeat.
var guarded: List<PointerEvent> = []

// Whether the latest press has acted already, or is a repeat. Either way, its click is dropped.
var is_spent = false

pub fn listen() { window.on_click(event => screen(event), capture: true) }

// A click that comes from a key has no count.
fn screen(click: browser.PointerEvent) {
  if @is_spent and click.detail > 0 { click.stop_propagation() }
  @is_spent = false
}

pub fn begin(down: PointerEvent) {
  @guarded.retain(earlier => down.time_stamp - earlier.time_stamp < double_press_time)
  @is_spent = is_repeat(down)
}

// A press that acts as it lifts may still be given a click, on whatever has moved under it.
pub fn spend() { @is_spent = true }

pub fn forbid_repeat(press: PointerEvent) { @guarded.push(press) }

pub fn is_repeat(press: PointerEvent) -> Bool {
  @guarded.any(earlier => distance(earlier, press) <= same_place)
}

pub fn distance(from: PointerEvent, to: PointerEvent) -> F64 {
  (to.client_x - from.client_x).hypot(to.client_y - from.client_y)
}

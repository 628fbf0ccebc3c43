// Notices when two fingers are on the page together. It goes by touch events, since a finger's
// pointer events stop once the browser takes it for a scroll or a zoom.
import browser
import ./hands

// What the fingers landed on, from when a second one lands until the last has lifted.
var pinched: List<Element> = []

// The fingers needn't move.
pub live is_pinching = not @pinched.is_empty()

// Whether the latest touch was a pinch on a rope, which leaves the page still.
pub var has_pinched_rope = false

pub fn listen() {
  window.on_touchstart(event => hear_landing(event), capture: true, passive: false)
}

// This comes just after the finger's pointerdown.
fn hear_landing(event: TouchEvent) {
  if event.touches.size < 2 {
    @pinched = []
    @has_pinched_rope = false
    return
  }

  if hands.is_touching_rope {
    @has_pinched_rope = true

    // Otherwise the fingers could start a glide, even an unseen one, and the next tap would only
    // stop it.
    if event.cancelable { event.prevent_default() }
  }

  @pinched = event.touches.filter_map(finger => finger.target.as<Element>())
  hands.call_off_press()
}

// A lift is sent to what the finger landed on. The window doesn't hear it if that has since been
// removed, as a preview is.
task listen_for_lifts {
  restart on @pinched

  for element in @pinched {
    element.on_touchend(event => hear_lift(event))
    element.on_touchcancel(event => hear_lift(event))
  }
}

fn hear_lift(event: TouchEvent) {
  if event.touches.is_empty() { @pinched = [] }
}

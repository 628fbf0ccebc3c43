// Decides which presses count. It knows the browser's habits, and nothing of the game. The rules
// are of double presses anywhere, of two fingers together, and of one press on a rope.
import browser
import ./tools { Spot }

// Hears clicks and touches before any control does. `on.pinch` runs whenever a finger joins
// another.
pub view Listener(on.pinch) {
  task listen {
    window.on_click(event => drop_if_spent(event), capture: true)
    window.on_touchstart(
      event => if notice_pinch(event) { on.pinch() },
      capture: true,
      passive: false,
    )
  }
}

// A double press acts once. A press repeats another if it's within this many pixels, and begins
// within this many milliseconds.
const same_place = 24.0
const double_press_time = 500.0

// The presses that the latest one mustn't repeat.
var guarded: List<PointerEvent> = []

// Whether the latest press has acted already, or is a repeat. Either way, its click is dropped.
var is_spent = false

// The page calls this as any press begins, wherever it is.
pub fn begin(down: PointerEvent) {
  @guarded.retain(earlier => down.time_stamp - earlier.time_stamp < double_press_time)
  @is_spent = is_repeat(down)
}

// A click that comes from a key has no count.
pub fn is_by_key(click: PointerEvent) -> Bool { click.click_count == 0 }

fn drop_if_spent(click: browser.PointerEvent) {
  if @is_spent and click.detail > 0 { click.stop_propagation() }
  @is_spent = false
}

pub fn forbid_repeat(press: PointerEvent) { @guarded.push(press) }

// This is for a button's click. Quick keys all count, and don't hold up a press that follows.
pub fn forbid_double_click(click: PointerEvent) {
  if not is_by_key(click) { forbid_repeat(click) }
}

fn is_repeat(press: PointerEvent) -> Bool {
  @guarded.any(earlier => distance(earlier, press) <= same_place)
}

fn distance(from: PointerEvent, to: PointerEvent) -> F64 {
  (to.client_x - from.client_x).hypot(to.client_y - from.client_y)
}

// Two fingers never work on a rope. Any touch of several is a pinch, even if they don't move.
// `landed_on` has what they landed on, until the last of them has lifted.
data Pinch { landed_on: List<Element>, is_on_rope: Bool }

// The latest touch, if that was a pinch. This goes by touch events, since a finger's pointer events
// stop once the browser takes it for a scroll or a zoom.
var pinch: Pinch? = none
live pinched: List<Element> = @pinch?.landed_on else []

// Meanwhile a rope can't be aimed at, even by the mouse or the keys.
pub live is_pinching = not @pinched.is_empty()

// This comes just after the finger's pointerdown. It returns false for a finger that's alone.
fn notice_pinch(landing: TouchEvent) -> Bool {
  if landing.touches.size < 2 {
    @pinch = none
    return false
  }

  // On a rope the fingers mustn't start a glide, even an unseen one, which the next tap would only
  // stop.
  is_on_rope = @rope_press?.down.touch == true
  if is_on_rope and landing.cancelable { landing.prevent_default() }

  @pinch = Pinch {
    landed_on: landing.touches.filter_map(finger => finger.target.as<Element>()),
    is_on_rope: is_on_rope or @pinch?.is_on_rope == true,
  }

  call_off_press()
  true
}

// A lift is sent to what the finger landed on. The window doesn't hear it if that has since been
// removed, as a preview is.
task listen_for_lifts {
  restart on @pinched

  for element in @pinched {
    element.on_touchend(event => notice_lift(event))
    element.on_touchcancel(event => notice_lift(event))
  }
}

fn notice_lift(lift: TouchEvent) {
  if lift.touches.is_empty() and edit @pinch is some(pinch) { pinch.landed_on = [] }
}

// A press on a rope counts if it ends on the rope where it began, and nothing has called it off.
// Usually it acts at its click, since a browser sends none for a finger that only stopped a scroll.
// But a browser may also send none for a press that was meant, and such a one acts as it lifts.
data RopePress {
  index: Int,
  down: PointerEvent,
  may_get_no_click: Bool,
  has_page_scrolled: Bool = false,
}

// A press that moves this many pixels, or lasts this many milliseconds, may get no click.
const slide_distance = 8.0
const rest_time = 300.0

// How many pixels a press may stray from its rope, and still be on it.
const slack = 30.0

var rope_press: RopePress? = none

// Where a press was lifted, until the browser says that it was a click.
var awaiting_click: Spot? = none

pub fn is_on_rope(pointer: PointerEvent) -> Bool {
  -slack <= pointer.x <= pointer.width + slack and -slack <= pointer.y <= pointer.height + slack
}

pub fn land_on_rope(index: Int, down: PointerEvent) {
  if down.button != 0 { return }

  // After a pinch on a rope that ended as a flick, Chromium drops the next tap's click.
  may_get_no_click = down.touch and @pinch?.is_on_rope == true
  @rope_press = RopePress { index, down, may_get_no_click }
  @awaiting_click = none
}

pub fn notice_slide(pointer: PointerEvent) {
  if edit @rope_press is some(press) and distance(press.down, pointer) >= slide_distance {
    press.may_get_no_click = true
  }
}

// A finger that comes down on a moving page is followed by the end of that scroll.
task notice_scrolling {
  run while @rope_press?.has_page_scrolled == false

  await Window.wait_for(["scroll", "scrollend"])
  if edit @rope_press is some(press) { press.has_page_scrolled = true }
}

// Returns the spot that the press acts on now. That's none if it doesn't count, or waits for its
// click.
pub fn lift_from_rope(index: Int, up: PointerEvent, aim: Spot?) -> Spot? {
  press = try take_press(index)
  if aim?.index != index { return none }
  if not acts_as_it_lifts(press, up) {
    @awaiting_click = aim
    return none
  }

  // It may get a click after all, on whatever its move has put under it.
  @is_spent = true
  aim
}

fn acts_as_it_lifts(press: RopePress, up: PointerEvent) -> Bool {
  if press.has_page_scrolled or is_repeat(up) { return false }
  press.may_get_no_click or up.time_stamp - press.down.time_stamp >= rest_time
}

// Returns the spot that a click on this rope acts on, or none if no press was waiting for it.
pub fn take_clicked_spot(index: Int) -> Spot? {
  spot = try @awaiting_click.take()
  if spot.index == index { spot } else { none }
}

// The pointer has left this rope, or the browser has taken it over.
pub fn abandon_rope(index: Int) { _ = take_press(index) }

fn take_press(index: Int) -> RopePress? {
  if @rope_press?.index == index { @rope_press.take() } else { none }
}

pub fn call_off_press() {
  @rope_press = none
  @awaiting_click = none
}

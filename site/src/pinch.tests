// That two fingers never work on a rope. test/pinch.mjs has those that zoom, or move as one.
import test_tabs { BrowserTab, css, wait }
import ./helpers {
  along, bench, double_press, first_day, fresh, open_game, phone, rope_of, store_day, stored_day,
  tap_rope, text, touch_rope,
}
import ./tools { Spot, Tool }

with test_tabs

const chart = css(".plot")

fn shows_a_move(tab: BrowserTab) -> Bool { tab.count(css(".cut, .preview, #next-chance")) > 0 }

fn expect_untouched(tab: BrowserTab) {
  expect bench(tab) == fresh and tab.is_disabled("Undo")
  expect tab.count(css(".held")) == 0 and not shows_a_move(tab)
}

// Puts fingers 1 and 2 on a rope, after 7 and 13 sides, and spreads them.
fn spread_on(tab: BrowserTab, strand: Int) {
  rope = css(rope_of(strand))
  (left, right) = (along(tab, strand, 7), along(tab, strand, 13))
  tab.finger_down(rope, left, 22.0)
  tab.finger_down(rope, right, 22.0, finger: 2)
  tab.finger_move(rope, left - 50.0, 22.0)
  tab.finger_move(rope, right + 50.0, 22.0, finger: 2)
}

fn lift(tab: BrowserTab, fingers: [Int]) {
  for finger in fingers { tab.finger_up(finger: finger) }
}

test "a pinch on a rope leaves it alone, whichever finger lifts first" {
  set_time_limit(120s)
  tab = open_game(touch_screen: phone, frame_rate: 10)
  tab.tap(Tool.all[each(0..3)].label)
  for order in [[1, 2], [2, 1]] {
    spread_on(tab, 2)
    lift(tab, order)
    expect_untouched(tab)
  }
}

test "so does a finger that rests on it while another moves up the chart" {
  set_time_limit(120s)
  tab = open_game(touch_screen: phone, frame_rate: 10)
  tab.tap(Tool.all[each(0..3)].label)
  for is_chart_first in [false, true] {
    for order in [[1, 2], [2, 1]] {
      if is_chart_first { tab.finger_down(chart, 150.0, 90.0, finger: 2) }
      touch_rope(tab, 1, 7)
      if not is_chart_first { tab.finger_down(chart, 150.0, 90.0, finger: 2) }
      tab.finger_move(chart, 150.0, 10.0, finger: 2)
      wait(400ms)
      lift(tab, order)
      expect_untouched(tab)
    }
  }
}

test "a slide is called off for good by another finger's tap" {
  tab = open_game(touch_screen: phone, frame_rate: 10)
  touch_rope(tab, 1, 6, slide: 27.0)
  expect text(tab, ".cut") == "d6 + d14" and tab.count(css(".preview, #next-chance")) == 2
  tab.finger_down(chart, 150.0, 50.0, finger: 2)
  tab.finger_up(finger: 2)
  tab.finger_move(css(rope_of(1)), along(tab, 1, 8), 22.0)
  expect not shows_a_move(tab)
  tab.finger_up()
  expect_untouched(tab)
}

test "straight after a pinch, a tap or a slide counts" {
  set_time_limit(120s)
  tab = open_game(touch_screen: phone, frame_rate: 10)
  spread_on(tab, 2)
  lift(tab, [1, 2])
  tap_rope(tab, 1, 8, slide: each(0.0, 54.0))
  expect bench(tab) == "d8* d12* d20 d20 d20 d20, 2 splits left" and text(tab, "#chance") == "62.5%"
  tab.tap("Undo")
  expect_untouched(tab)
}

test "half a twist is still held after a pinch" {
  tab = open_game(touch_screen: phone, frame_rate: 10)
  tap_rope(tab, 1, 16)
  tab.tap("Twist")
  wait(double_press)
  tap_rope(tab, 2, 2)
  spread_on(tab, 1)
  lift(tab, [1, 2])
  expect bench(tab) == "d16* d4* d20 d20 d20 d20, 2 splits left"
  expect text(tab, ".held .die text") == "d4" and not shows_a_move(tab)
  tap_rope(tab, 1, 8)
  expect bench(tab) == "d20* d20 d20 d20 d20, 2 splits left" and text(tab, "#chance") == "40%"
}

// Where a finger lands. The words under the chance are replaced whenever a preview comes or goes,
// even from under a finger.
table Place   | selector: Str {
  first_rope  | ".strand:nth-child(1) .rope"
  second_rope | ".strand:nth-child(2) .rope"
  die         | ".strand:nth-child(2) .die"
  chart       | ".plot"
  chance      | ".chances span"
  undo        | ".take-back button:first-child"
  giant       | ".scene"
}

type Share = Int where 1 <= it <= 9
data Landing { place: Place, tenths_along: Share }
type Way = stay | left | right | up | down

// `which` counts around the fingers that are down.
type Step = land(Landing) | move(which: u8, way: Way) | lift(which: u8) | rest
type Steps = List<Step> where it.size <= 6

// Two fingers land, of which one is on a rope, and the steps follow until none is left.
data Touch {
  on_rope: Share,
  other: Landing,
  is_rope_first: Bool,
  lead: Way,
  steps: Steps,
  is_interrupted: Bool,
}

data Finger { number: Int, x: F64, y: F64 }

// Positions are from the page's corner, since a finger may outlast what it landed on.
fn land(tab: BrowserTab, edit fingers: List<Finger>, landing: Landing) {
  (page, box) = (tab.bounding_box(css("body")), tab.bounding_box(css(landing.place.selector)))
  finger = Finger {
    number: (fingers.map(other => other.number).max() else 0) + 1,
    x: box.x - page.x + box.width * F64(landing.tenths_along) / 10.0,
    y: box.y - page.y + box.height / 2.0,
  }

  tab.finger_down(css("body"), finger.x, finger.y, finger: finger.number)
  fingers.push(finger)
}

fn move(tab: BrowserTab, edit finger: Finger, way: Way) {
  match way {
    :stay => return
    :left => finger.x = max(finger.x - 30.0, 5.0)
    :right => finger.x = min(finger.x + 30.0, 385.0)
    :up => finger.y -= 25.0
    :down => finger.y = min(finger.y + 25.0, 840.0)
  }

  tab.finger_move(css("body"), finger.x, finger.y, finger: finger.number)
}

test "no touch of several fingers works on a rope, and the next press does" (
  tool: Tool,
  is_holding: Bool,
  touch: Touch,
  is_next_a_slide: Bool,
) {
  set_time_limit(60s)
  day = first_day().after(:split(0, 16))
  tab = open_game(touch_screen: phone, frame_rate: 10)
  tab.tap(tool.label)
  store_day(tab, day)
  held: Int? = if tool == :twist and is_holding { 1 } else { none }
  if held is not none { tap_rope(tab, 2, 2) }
  held_die = text(tab, ".held .die text")

  on_rope = Landing { place: :first_rope, tenths_along: touch.on_rope }
  var fingers = List<Finger>()
  land(tab, edit fingers, if touch.is_rope_first { on_rope } else { touch.other })
  move(tab, edit fingers[0], touch.lead)
  land(tab, edit fingers, if touch.is_rope_first { touch.other } else { on_rope })
  for step in touch.steps {
    if fingers.is_empty() { break }
    expect not shows_a_move(tab)
    match step {
      :land(landing) => land(tab, edit fingers, landing)
      :move(which, way) => move(tab, edit fingers[Int(which) % fingers.size], way)
      :lift(which) => tab.finger_up(finger: fingers.remove(Int(which) % fingers.size).number)
      :rest => wait(400ms)
    }
  }

  if touch.is_interrupted and not fingers.is_empty() {
    tab.cancel_touch()
  } else {
    lift(tab, fingers.map(finger => finger.number))
  }

  expect stored_day(tab) == day and tab.is_disabled("Undo")
  expect text(tab, ".held .die text") == held_die and not shows_a_move(tab)

  tap_rope(tab, 1, 8, slide: if is_next_a_slide { 54.0 } else { 0.0 })
  match tool.move_at(Spot { index: 0, cut: 8 }, held) {
    some(made) => expect stored_day(tab) == day.after(made)
    none => expect text(tab, ".held .die text") == "d16"
  }
}

test "the mouse and the keys wait until the last finger has left, wherever it was" {
  set_time_limit(120s)
  tab = open_game(touch_screen: phone, frame_rate: 10)
  var fingers = List<Finger>()
  land(tab, edit fingers, Landing { place: :first_rope, tenths_along: 5 })
  land(tab, edit fingers, Landing { place: Place.all[each(0..Place.all.size)], tenths_along: 5 })
  tab.finger_up()
  tab.click(css(rope_of(1)))
  tab.press_in(css(rope_of(1)), "enter")
  expect_untouched(tab)
  if each(true, false) { tab.finger_up(finger: 2) } else { tab.cancel_touch() }
  tab.press_in(css(rope_of(2)), "enter")
  tab.click(css(rope_of(1)))
  expect bench(tab) == "d10* d10* d10 d10 d20 d20 d20, 1 split left"
}

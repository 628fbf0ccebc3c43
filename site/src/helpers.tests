// Steps and questions that the page tests share.
import json
import test_tabs { BrowserTab, css, open_blank_tab, wait }
import ./game { Die, Game }
import ./needles { Kind }
import ./tools { Tool }

pub fn first_day() -> Game { Game([7, 6, 9, 6, 11, 8, 10]) }

// This is the first day, except that Saddle's eye starts at 12, which is as high as any can. So it
// takes the most rope to reach, and a test can tell this day from the one that the page falls back
// on.
pub fn other_day() -> Game { Game([7, 6, 12, 6, 11, 8, 10]) }

// Rolls just the strands at these positions, which land on these faces.
pub fn roll(edit day: Game, positions: [Int], faces: [Int]) {
  for at in 0..day.strands.size {
    if day.strands[at].is_picked != positions.has(at) { day.make(:toggle(at)) }
  }

  thread = day.thread()
  day.roll(List.filled_by(faces.size, at => Die { sides: thread[at], face: faces[at] }))
}

// The first day, with a d20 that has rolled 4 for Sail.
pub fn sail_open() -> Game {
  var day = first_day()
  roll(edit day, [0], [4])
  day
}

// Sack is on offer with 6d2 picked, which can't miss.
pub fn sure_of_sack() -> Game {
  var day = first_day()
  day.pass()
  day.make(:trim(0, 12))
  for at in 0..5 { day.make(:split(at, 2)) }

  day
}

// The first day at a later needle, with just these strands left and the first of them picked.
pub fn down_to(kind: Kind, sides: [Int]) -> Game {
  var day = first_day()
  roll(edit day, List.filled_by(5 - sides.size, at => at), List.filled(5 - sides.size, 20))
  while day.outcomes.size < Int(kind) { day.pass() }

  for at, kept in sides {
    if kept < 20 { day.make(:trim(at, kept)) }
  }

  day.after(:toggle(0))
}

// The first day at its end, with these needles threaded by their first rolls and the rest passed.
pub fn day_threading(kinds: [Kind]) -> Game {
  var day = first_day().after(:split(1, 10)).after(:split(0, 10))
  while day.offered() is some(needle) {
    if kinds.has(needle.kind) {
      at = day.strands.find_where(strand => strand.sides >= needle.low) else panic("none reaches")
      roll(edit day, [at], [Int(needle.low)])
    } else {
      day.pass()
    }
  }

  day
}

// How long the page ignores presses as it opens.
pub const opening = 1s

pub const phone = (390, 844)

// Opens the page on a saved day, or on what's there already, and waits until it takes presses.
//
// The simulated browser has no sound, so the first note moves a test to Chromium. A test that rolls
// often or waits long is muted to stay out of it, or to be quicker in it. The others play the
// sounds. A lower frame rate makes waiting in Chromium quicker too.
pub fn open_game(
  day: Game? = none,
  is_muted: Bool = false,
  touch_screen: (Int, Int)? = none,
  frame_rate: Int? = none,
  pause: Duration = opening,
) -> BrowserTab {
  tab = open_blank_tab()
  if is_muted { tab.store(:local, "muted", "true") }
  if touch_screen is some((width, height)) {
    tab.add_touch_screen()
    tab.resize(width, height)
  }

  // A test can reach :unsent only once the page has loaded.
  tab.visit("/")
  if day is some(saved) {
    store_day(tab, saved)
    tab.reload()
  }

  if frame_rate is some(rate) { tab.set_frame_rate(rate) }
  wait(pause)
  tab
}

pub fn reload(tab: BrowserTab) {
  tab.reload()
  wait(opening)
}

// Saves a day as another tab would. A tab that's frozen doesn't hear of it.
pub fn store_day(tab: BrowserTab, day: Game, is_heard: Bool = true) {
  tab.store(:unsent, "day", json.encode(day), is_heard: is_heard)
}

// A test can't load the page's dice. So this presses R, and puts back what was saved, until the
// thread's dice are saved with these faces. It returns while they're still tumbling.
pub fn roll_faces(tab: BrowserTab, faces: [Int]) {
  before = tab.stored(:unsent, "day") else panic("no day is saved")
  best = tab.stored(:unsent, "best")
  at = stored_day(tab).outcomes.size
  for _ in 0..2000 {
    tab.press("r")
    day = stored_day(tab)
    thrown = match day.outcomes.get(at) {
      some(:rolled(dice)) => dice
      some(:spliced(_, splice)) => [splice]
      else => day.open_roll
    }

    if thrown.map(die => die.face) == faces { return }
    tab.store(:unsent, "day", before)
    if tab.stored(:unsent, "best") != best { tab.store(:unsent, "best", best) }
  }

  panic("those faces never came up")
}

pub fn roll_face(tab: BrowserTab, face: Int) { roll_faces(tab, [face]) }

pub fn stored_day(tab: BrowserTab) -> Game {
  json.try_decode<Game>(tab.stored(:unsent, "day") else "") else panic("no day can be read")
}

// How long another press in the same place is taken for the second half of a double one.
pub const double_press = 500ms

// Passes, lets go or leaves the tray, and waits until the next click would count.
pub fn go_on(tab: BrowserTab, button: Str) {
  tab.click(button)
  wait(double_press)
}

// Waits for the dice and leaves the tray. If the needle stayed open, this lets it go.
pub fn settle(tab: BrowserTab) {
  wait(2s)
  go_on(tab, css(".tray button"))
  if tab.is_visible("Let it go") { go_on(tab, "Let it go") }
}

pub fn text(tab: BrowserTab, selector: Str) -> Text { tab.texts(css(selector)).join(" | ") }

pub fn number(tab: BrowserTab, selector: Str, attribute: Str) -> Text {
  written = tab.attribute(css(selector), attribute) else panic("there's no such attribute")
  (written.to_float() else panic("the attribute isn't a number")).to_fixed(1)
}

pub fn strands(tab: BrowserTab) -> Text { tab.texts(css(".strand .die text")).join(" ") }

// The strands, with a star on those that are picked, and then the splits.
pub fn bench(tab: BrowserTab) -> Text {
  var dice = List<Text>()
  for at, die in tab.texts(css(".strand .die text")) {
    is_picked = tab.count(css(".strand:nth-child({at + 1}).picked")) == 1
    dice.push(if is_picked { "{die}*" } else { die })
  }

  "{dice.join(" ")}, {text(tab, "#splits")}"
}

pub const fresh = "d20* d20 d20 d20 d20, 3 splits left"

pub fn rope_of(strand: Int) -> Text { ".strand:nth-child({strand}) .rope" }

// Strands are numbered from 1, as on the page. In a wide window each side is 15 pixels of rope.
pub fn aim(tab: BrowserTab, strand: Int, after: Int) {
  tab.point_at(css(rope_of(strand)), F64(after) * 15.0, 20.0)
}

pub fn press_rope(tab: BrowserTab, strand: Int, after: Int = 1) {
  aim(tab, strand, after)
  tab.pointer_down()
  tab.pointer_up()
  wait(double_press)
}

fn sides_of(tab: BrowserTab, strand: Int) -> Int { tab.count(css("{rope_of(strand)} .lay")) }

// Takes up Split or Trim, and uses it on a strand by keyboard.
pub fn cut(tab: BrowserTab, tool: Tool, strand: Int, after: Int) {
  tab.click(tool.label)
  middle = sides_of(tab, strand) / 2
  tab.focus(css(rope_of(strand)))
  for _ in 0..(after - middle).abs() {
    tab.press(if after < middle { "left" } else { "right" })
  }

  tab.press("enter")
}

// Takes up Twist, and presses these strands by keyboard. One alone makes half a twist.
pub fn twist(tab: BrowserTab, pressed: [Int]) {
  tab.click("Twist")
  for strand in pressed { tab.press_in("Twist strand {strand}", "enter") }
}

// How far along a strand's rope a cut is, in pixels.
pub fn along(tab: BrowserTab, strand: Int, sides: Int) -> F64 {
  tab.bounding_box(css(rope_of(strand))).width * F64(sides) / F64(sides_of(tab, strand))
}

// Leaves a finger on a rope, after this many sides. It slides there from `slide` pixels to the
// left.
pub fn touch_rope(tab: BrowserTab, strand: Int, after: Int, slide: F64 = 0.0, finger: Int = 1) {
  (rope, x) = (css(rope_of(strand)), along(tab, strand, after))
  tab.finger_down(rope, x - slide, 22.0, finger: finger)
  if slide != 0.0 { tab.finger_move(rope, x, 22.0, finger: finger) }
}

pub fn tap_rope(tab: BrowserTab, strand: Int, after: Int, slide: F64 = 0.0) {
  touch_rope(tab, strand, after, slide: slide)
  tab.finger_up()
}

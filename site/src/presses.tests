// That a press does one thing, to what was pressed. test/scroll.mjs has those that stop a scroll.
import test_tabs { BoundingBox, BrowserTab, css, wait }
import ./game { Game }
import ./helpers {
  aim, along, bench, double_press, down_to, first_day, fresh, open_game, phone, roll_face, rope_of,
  sail_open, stored_day, strands, tap_rope, text, touch_rope,
}
import ./tools { Spot, Tool }

with test_tabs

test "a press cuts nothing if it ends away from its rope, or began elsewhere" {
  tab = open_game()
  aim(tab, 1, 8)
  tab.pointer_down()
  tab.point_at(css("#splits"), 5.0, 5.0)
  tab.pointer_up()
  tab.pointer_down()
  aim(tab, 1, 8)
  tab.pointer_up()
  expect strands(tab) == "d20 d20 d20 d20 d20"
}

test "a key that interrupts a press calls off its cut" {
  (key, left) = each(("escape", "d20 d20 d20 d20 d20"), ("r", "d20 d20 d20 d20"))
  tab = open_game()
  aim(tab, 2, 8)
  tab.pointer_down()
  tab.press(key)
  tab.point_at(css(".worktop"), 560.0, 95.0)
  tab.pointer_up()
  tab.reload()
  expect strands(tab) == left
}

test "a finger cuts where it lifts, and a tap cuts just once" {
  tab = open_game(touch_screen: (1280, 800))
  touch_rope(tab, 1, 6, slide: -110.0)
  expect text(tab, ".cut") == "d6 + d14"
  tab.finger_up()
  tab.tap(css(rope_of(3)))
  expect strands(tab) == "d6 d14 d10 d10 d20 d20 d20"
}

test "a tap that splits a rope doesn't also pick the die that takes its place" {
  tab = open_game(touch_screen: (820, 1180))
  tap_rope(tab, 2, 12)
  expect bench(tab) == "d20* d12 d8 d20 d20 d20, 2 splits left" and text(tab, "#chance") == "40%"
  tab.tap("Undo")
  expect bench(tab) == fresh
}

test "nor does a tap that twists one" {
  tab = open_game(touch_screen: (844, 390))
  tap_rope(tab, 1, 16)
  tab.tap("Twist")
  wait(1s)
  tap_rope(tab, 1, 8)
  tap_rope(tab, 2, 2)
  expect bench(tab) == "d20* d20 d20 d20 d20, 2 splits left" and text(tab, "#chance") == "40%"
}

test "a finger that moves up from a rope scrolls the page, and leaves the rope alone" {
  set_time_limit(120s)
  tab = open_game(touch_screen: (390, 664))
  tab.press_in(Tool.all[each(0..Tool.all.size)].label, "enter")
  rope = css(rope_of(1))
  touch_rope(tab, 1, 8)
  top = tab.bounding_box(rope).y
  tab.finger_move(rope, along(tab, 1, 8), 22.0 - 100.0)
  tab.finger_up()
  wait(1s)
  expect tab.bounding_box(rope).y < top - 50.0
  expect bench(tab) == fresh and tab.is_disabled("Undo")
  expect tab.count(css(".held, .cut, .preview, #next-chance")) == 0
}

// A wobble is far enough to be a slide, and near enough that the browser still counts a click.
type Gesture = click | tap | wobble | rest | slide | drag

fn press_with(tab: BrowserTab, gesture: Gesture, strand: Int, after: Int) {
  x = along(tab, strand, after)
  slide = match gesture {
    :wobble => 10.0
    :slide | :drag => x - 2.0
    else => 0.0
  }

  if gesture is :click | :drag {
    tab.point_at(css(rope_of(strand)), x - slide, 22.0)
    tab.pointer_down()
    tab.point_at(css(rope_of(strand)), x, 22.0)
    tab.pointer_up()
  } else {
    touch_rope(tab, strand, after, slide: slide)
    if gesture == :rest { wait(600ms) }
    tab.finger_up()
  }

  wait(double_press)
}

// A move, and a screen on which it leaves a die where the press was. A twist presses `held` first.
data Work { screen: (Int, Int), day: Game, tool: Tool, spot: Spot, held: Int = 0 }

fn trimmed_to(sides: [Int]) -> Game {
  var day = first_day().after(:split(4, 10)).after(:split(3, 10))
  for at, kept in sides { day.make(:trim(at, kept)) }

  day
}

fn risky_work() -> List<Work> {
  [
    Work { screen: (820, 1180), day: first_day(), tool: :split, spot: Spot { index: 1, cut: 12 } },
    Work {
      screen: (844, 390),
      day: first_day().after(:split(0, 16)),
      tool: :twist,
      spot: Spot { index: 1, cut: 2 },
    },
    Work {
      screen: (844, 390),
      day: trimmed_to([15, 14, 10, 4, 7, 4, 9]),
      tool: :split,
      spot: Spot { index: 2, cut: 6 },
    },
    Work {
      screen: (360, 740),
      day: first_day()
        .after(:split(3, 13))
        .after(:split(5, 11))
        .after(:split(6, 2))
        .after(:trim(7, 4)),
      tool: :twist,
      spot: Spot { index: 5, cut: 5 },
      held: 4,
    },
    Work {
      screen: (844, 390),
      day: trimmed_to([17, 11, 10, 5, 4, 9, 6]),
      tool: :trim,
      spot: Spot { index: 2, cut: 8 },
    },
  ]
}

test "with any tool, any press on a rope makes just its own move, as one step for Undo" {
  set_time_limit(180s)
  Work { screen, day, tool, spot, held } = risky_work()[each(0..5)]
  tab = open_game(day: day, touch_screen: screen, frame_rate: 10)
  tab.press_in(tool.label, "enter")
  for gesture in Gesture.all {
    if tool == :twist { press_with(tab, gesture, held + 1, 2) }
    box = tab.bounding_box(css(rope_of(spot.index + 1)))
    x = box.x + along(tab, spot.index + 1, spot.cut)
    press_with(tab, gesture, spot.index + 1, spot.cut)
    expect stored_day(tab) == day.after(try tool.move_at(spot, held))
    expect tab.count(css(".held")) == 0

    // The case is only risky while a die ends up this near the finger.
    finger = BoundingBox { x: x - 10.0, y: box.y + 22.0, width: 20.0, height: 1.0 }
    if gesture == :tap {
      expect tab.bounding_boxes(css(".strand .die")).any(die => die.overlaps(finger))
    }

    tab.press("ctrl+z")
    expect stored_day(tab) == day and tab.is_disabled("Undo")
  }
}

fn heading(tab: BrowserTab) -> Text { text(tab, ".chart h2").cut(' ').0 }

// The second tap is in the same place on the screen, whatever the first has put there.
fn tap_again(tab: BrowserTab, place: (F64, F64)) {
  page = tab.bounding_box(css("body"))
  tab.finger_down(css("body"), place.0 - page.x, place.1 - page.y)
  tab.finger_up()
}

// Returns where it was.
fn tap_at(tab: BrowserTab, target: Str, share: F64 = 0.5) -> (F64, F64) {
  size = tab.bounding_box(target)
  tab.finger_down(target, size.width * share, size.height / 2.0)
  box = tab.bounding_box(target)
  tab.finger_up()
  (box.x + box.width * share, box.y + box.height / 2.0)
}

fn double_tap(tab: BrowserTab, target: Str, share: F64 = 0.5) {
  place = tap_at(tab, target, share: share)
  wait(150ms)
  tap_again(tab, place)
}

test "a double click passes one needle, but undoes two steps" {
  tab = open_game()
  tab.double_click("Pass this needle")
  expect heading(tab) == "Sack" and text(tab, "#splits") == "6 splits left"
  wait(1s)
  tab.click("Pass this needle")
  expect heading(tab) == "Saddle" and text(tab, "#splits") == "9 splits left"
  tab.point_at(css(".take-back button:first-child"), 20.0, 10.0)
  tab.double_click("Undo")
  expect heading(tab) == "Sail" and text(tab, "#splits") == "3 splits left"
}

test "a double tap goes back to the bench and cuts nothing, or lets go and passes nothing" {
  set_time_limit(120s)
  tab = open_game(day: first_day(), is_muted: true, touch_screen: phone)
  roll_face(tab, 4)
  wait(2s)
  double_tap(tab, "Back to the bench")
  expect bench(tab) == "d20 d20 d20 d20, 3 splits left"
  expect text(tab, ".slot small").starts_with("Open, short by 3")
  wait(1s)
  double_tap(tab, "Let it go")
  expect text(tab, ".slot small").starts_with("Missed, 4 | On offer")
  expect bench(tab) == "d20 d20 d20 d20, 6 splits left"
}

test "a double tap goes on to the next needle and cuts nothing" {
  set_time_limit(120s)
  tab = open_game(day: first_day(), is_muted: true, touch_screen: phone)
  roll_face(tab, 10)
  wait(2s)
  double_tap(tab, "Next needle")
  expect heading(tab) == "Sack" and text(tab, "#purse") == "6"
  expect bench(tab) == "d20 d20 d20 d20, 6 splits left"
}

test "a double tap on a rope cuts it once" {
  tab = open_game(touch_screen: phone)
  double_tap(tab, css(rope_of(1)), share: 0.4)
  expect bench(tab) == "d8* d12* d20 d20 d20 d20, 2 splits left"
}

test "a slide counts where it lifts, so a quick tap there cuts nothing more" {
  tab = open_game(touch_screen: phone)
  tap_rope(tab, 1, 16, slide: 60.0)
  wait(150ms)
  tap_rope(tab, 1, 15)
  expect bench(tab) == "d16* d4* d20 d20 d20 d20, 2 splits left"
}

// Each kind of press that the rule of double presses covers.
type First = pass | last_pass | let_go | leave_tray | count_coins | split | trim | twist

fn day_before(first: First) -> Game {
  match first {
    :last_pass | :count_coins => down_to(:pearl, [20])
    :let_go => sail_open()
    :twist => first_day().after(:split(0, 16))
    else => first_day()
  }
}

// Plays by keyboard until that press is the next thing to do, and returns its target.
fn lead_up_to(tab: BrowserTab, first: First) -> Text {
  if first is :leave_tray | :count_coins {
    tab.press("r")
    wait(2s)
    return css(".tray button")
  }

  if first is :pass | :last_pass | :let_go { return css(".bench footer button:not(.primary)") }
  tab.press(match first {
    :split => "1"
    :twist => "2"
    else => "3"
  })

  if first == :twist { tab.press_in(css(rope_of(2)), "enter") }
  css(rope_of(1))
}

test "whatever then lies there, no press in the same place counts for half a second" {
  set_time_limit(180s)
  first = First.all[each(0..First.all.size)]
  tab = open_game(day: day_before(first), is_muted: true, touch_screen: phone, frame_rate: 10)
  target = lead_up_to(tab, first)
  before = tab.screen()
  (x, y) = tap_at(tab, target, share: 0.4)
  (shown, day) = (tab.screen(), stored_day(tab))
  expect shown != before

  // None of these is quite where the first was, and the last is lifted after the half second.
  for offset in [(-12.0, 6.0), (9.0, -9.0)] {
    wait(150ms)
    tap_again(tab, (x + offset.0, y + offset.1))
    expect tab.screen() == shown
  }

  wait(150ms)
  page = tab.bounding_box(css("body"))
  tab.finger_down(css("body"), x - page.x - 5.0, y - page.y)
  tab.finger_move(css("body"), x - page.x + 5.0, y - page.y)
  wait(400ms)
  tab.finger_up()
  expect tab.screen() == shown and stored_day(tab) == day
}

test "a press counts once the half second is over, and one that was dropped doesn't prolong it" {
  tab = open_game()
  for delay in [490ms, 20ms, 510ms] {
    tab.click("Pass this needle")
    wait(delay)
  }

  expect heading(tab) == "Saddle"
  tab.click("Pass this needle")
  expect heading(tab) == "Darning"
}

test "quick presses in different places all count, and so do quick keys" {
  set_time_limit(120s)
  tab = open_game(touch_screen: phone)
  tap_rope(tab, 1, 16)
  tap_rope(tab, 1, 13)
  tap_rope(tab, 4, 13)
  tab.tap("Strand 3, d4")
  tab.tap("Pass this needle")
  expect bench(tab) == "d13* d3* d4 d13 d7 d20 d20 d20, 3 splits left"

  // A key neither waits for a tap, nor holds one up.
  for _ in 0..2 { tab.press_in("Pass this needle", "enter") }

  wait(double_press)
  tab.press_in("Pass this needle", "enter")
  tab.tap("Pass this needle")
  expect heading(tab) == "Silk"
}

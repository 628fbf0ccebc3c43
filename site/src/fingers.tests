// That two fingers never work on a rope. test/pinch.mjs has those that zoom, or move as one.
import test_tabs { BrowserTab, css, wait }
import ./helpers { along, bench, double_press, fresh, open_touch_screen, rope_of, tap_rope, text }
import ./tools { Tool }

with test_tabs

const chart = css(".plot")

fn phone_with(tool: Tool) -> BrowserTab {
  tab = open_touch_screen(390, 844)
  tab.set_frame_rate(10)
  tab.tap(tool.label)
  tab
}

fn shows_a_move(tab: BrowserTab) -> Bool { tab.count(css(".cut, .preview, #next-chance")) > 0 }

fn expect_untouched(tab: BrowserTab) {
  expect bench(tab) == fresh and tab.is_disabled("Undo")
  expect tab.count(css(".held")) == 0 and not shows_a_move(tab)
}

// Puts fingers 1 and 2 on a rope, after 7 and 13 sides, and spreads them.
fn spread_on(tab: BrowserTab, strand: Int) {
  rope = css(rope_of(strand))
  (left, right) = (along(tab, strand, 7), along(tab, strand, 13))
  tab.finger_down(rope, left, 22.0)
  tab.finger_down(rope, right, 22.0, finger: 2)
  tab.finger_move(rope, left - 50.0, 22.0)
  tab.finger_move(rope, right + 50.0, 22.0, finger: 2)
}

fn lift(tab: BrowserTab, fingers: [Int]) {
  for finger in fingers { tab.finger_up(finger: finger) }
}

fn slide_on_first_rope(tab: BrowserTab, from: Int, to: Int) {
  tab.finger_down(css(rope_of(1)), along(tab, 1, from), 22.0)
  tab.finger_move(css(rope_of(1)), along(tab, 1, to), 22.0)
}

test "a pinch on a rope leaves it alone, whichever finger lifts first" {
  set_time_limit(120s)
  tab = phone_with(Tool.all[each(0..3)])
  for order in [[1, 2], [2, 1]] {
    spread_on(tab, 2)
    lift(tab, order)
    expect_untouched(tab)
  }
}

test "so does a finger that rests on it while another moves up the chart" {
  set_time_limit(120s)
  tab = phone_with(Tool.all[each(0..3)])
  for is_chart_first in [false, true] {
    for order in [[1, 2], [2, 1]] {
      if is_chart_first { tab.finger_down(chart, 150.0, 90.0, finger: 2) }
      tab.finger_down(css(rope_of(1)), along(tab, 1, 7), 22.0)
      if not is_chart_first { tab.finger_down(chart, 150.0, 90.0, finger: 2) }
      tab.finger_move(chart, 150.0, 10.0, finger: 2)
      wait(400ms)
      lift(tab, order)
      expect_untouched(tab)
    }
  }
}

test "a slide is called off for good by another finger's tap" {
  tab = phone_with(:split)
  slide_on_first_rope(tab, 4, 6)
  expect text(tab, ".cut") == "d6 + d14" and tab.count(css(".preview, #next-chance")) == 2
  tab.finger_down(chart, 150.0, 50.0, finger: 2)
  tab.finger_up(finger: 2)
  tab.finger_move(css(rope_of(1)), along(tab, 1, 8), 22.0)
  expect not shows_a_move(tab)
  tab.finger_up()
  expect_untouched(tab)
}

test "straight after a pinch, a tap or a slide counts" {
  set_time_limit(120s)
  tab = phone_with(:split)
  spread_on(tab, 2)
  lift(tab, [1, 2])
  if each(true, false) {
    tap_rope(tab, 1, 8)
  } else {
    slide_on_first_rope(tab, 4, 8)
    tab.finger_up()
  }

  expect bench(tab) == "d8* d12* d20 d20 d20 d20, 2 splits left" and text(tab, "#chance") == "62.5%"
  tab.tap("Undo")
  expect_untouched(tab)
}

test "half a twist is still held after a pinch" {
  tab = phone_with(:split)
  tap_rope(tab, 1, 16)
  tab.tap("Twist")
  wait(double_press)
  tap_rope(tab, 2, 2)
  spread_on(tab, 1)
  lift(tab, [1, 2])
  expect bench(tab) == "d16* d4* d20 d20 d20 d20, 2 splits left"
  expect text(tab, ".held .die text") == "d4" and not shows_a_move(tab)
  tap_rope(tab, 1, 8)
  expect bench(tab) == "d20* d20 d20 d20 d20, 2 splits left" and text(tab, "#chance") == "40%"
}

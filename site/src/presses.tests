// That a press does one thing, to what was pressed. test/scroll.mjs has those that stop a scroll.
import json
import test_tabs { BrowserTab, css, wait }
import ./helpers { bench, fresh, open_touch_screen, rope_of, text }

with test_tabs

// How far along a strand's rope a cut is, in pixels.
fn along(tab: BrowserTab, strand: Int, cut: Int) -> F64 {
  sides = tab.count(css("{rope_of(strand)} .lay"))
  tab.bounding_box(css(rope_of(strand))).width * F64(cut) / F64(sides)
}

fn tap_rope(tab: BrowserTab, strand: Int, cut: Int) {
  tab.finger_down(css(rope_of(strand)), along(tab, strand, cut), 22.0)
  tab.finger_up()
}

test "a tap that splits a rope doesn't also pick the die that takes its place" {
  tab = open_touch_screen(820, 1180)
  tap_rope(tab, 2, 12)
  expect bench(tab) == "d20* d12 d8 d20 d20 d20, 2 splits left" and text(tab, "#chance") == "40%"
  tab.tap("Undo")
  expect bench(tab) == fresh
}

test "nor does a tap that twists one" {
  tab = open_touch_screen(844, 390)
  tap_rope(tab, 1, 16)
  tab.tap("Twist")
  wait(1s)
  tap_rope(tab, 1, 8)
  tap_rope(tab, 2, 2)
  expect bench(tab) == "d20* d20 d20 d20 d20, 2 splits left" and text(tab, "#chance") == "40%"
}

// That a press does one thing, to what was pressed. test/scroll.mjs has those that stop a scroll.
import json
import random
import test_tabs { BoundingBox, BrowserTab, css, wait }
import ./game { Game }
import ./helpers { bench, first_day, fresh, open_touch_screen, rope_of, stored_day, text }
import ./tools { Spot, Tool }

with test_tabs

// How far along a strand's rope a cut is, in pixels.
fn along(tab: BrowserTab, strand: Int, cut: Int) -> F64 {
  sides = tab.count(css("{rope_of(strand)} .lay"))
  tab.bounding_box(css(rope_of(strand))).width * F64(cut) / F64(sides)
}

fn tap_rope(tab: BrowserTab, strand: Int, cut: Int) {
  tab.finger_down(css(rope_of(strand)), along(tab, strand, cut), 22.0)
  tab.finger_up()
}

test "a tap that splits a rope doesn't also pick the die that takes its place" {
  tab = open_touch_screen(820, 1180)
  tap_rope(tab, 2, 12)
  expect bench(tab) == "d20* d12 d8 d20 d20 d20, 2 splits left" and text(tab, "#chance") == "40%"
  tab.tap("Undo")
  expect bench(tab) == fresh
}

test "nor does a tap that twists one" {
  tab = open_touch_screen(844, 390)
  tap_rope(tab, 1, 16)
  tab.tap("Twist")
  wait(1s)
  tap_rope(tab, 1, 8)
  tap_rope(tab, 2, 2)
  expect bench(tab) == "d20* d20 d20 d20 d20, 2 splits left" and text(tab, "#chance") == "40%"
}

// A wobble is far enough to be a slide, and near enough that the browser still counts a click.
type Gesture = click | tap | wobble | rest | slide | drag

fn press_with(tab: BrowserTab, gesture: Gesture, strand: Int, cut: Int) {
  target = css(rope_of(strand))
  x = along(tab, strand, cut)
  start = match gesture {
    :wobble => x - 10.0
    :slide | :drag => 2.0
    else => x
  }

  if gesture is :click | :drag {
    tab.point_at(target, start, 22.0)
    tab.pointer_down()
    tab.point_at(target, x, 22.0)
    tab.pointer_up()
  } else {
    tab.finger_down(target, start, 22.0)
    if start != x { tab.finger_move(target, x, 22.0) }
    if gesture == :rest { wait(600ms) }
    tab.finger_up()
  }

  wait(500ms)
}

// With Twist, `held` is pressed first.
data Work { day: Game, tool: Tool, spot: Spot, held: Int }

fn Work.result(self) -> Game? {
  @day.after(try @tool.move_at(@spot, @held)) catch _ { none }
}

// Draws moves until one leaves a die where the press was.
fn draw_risky_work(tab: BrowserTab, tool: Tool, seed: Int) -> Work {
  var generator = random.new(seed)
  for _ in 0..500 {
    var day = first_day().after(:split(4, 10)).after(:split(3, 10))
    for at, strand in copy day.strands {
      day.make(:trim(at, 4 + generator.below(strand.sides - 4)))
    }

    index = generator.below(7)
    spot = Spot { index, cut: 2 + generator.below(day.strands[index].sides - 3) }
    work = Work { day, tool, spot, held: generator.below(7) }
    result = work.result() else continue
    tab.store(:unsent, "day", json.encode(day))
    box = tab.bounding_box(css(rope_of(index + 1)))
    x = box.x + along(tab, index + 1, spot.cut)
    finger = BoundingBox { x: x - 10.0, y: box.y + 22.0, width: 10.0, height: 1.0 }
    tab.store(:unsent, "day", json.encode(result))
    if tab.bounding_boxes(css(".strand .die")).any(die => die.overlaps(finger)) { return work }
  }

  panic("no such move came up")
}

test "on any screen, any press on a rope makes just its own move, as one step for Undo" {
  set_time_limit(180s)
  (width, height) = each((360, 740), (820, 1180), (844, 390))
  tab = open_touch_screen(width, height)
  tab.set_frame_rate(10)
  tab.tap("Mute")
  for tool in Tool.all {
    work = draw_risky_work(tab, tool, width)
    tab.store(:unsent, "day", json.encode(work.day))
    tab.press_in(tool.label, "enter")
    for gesture in Gesture.all {
      if tool == :twist { press_with(tab, gesture, work.held + 1, 2) }
      press_with(tab, gesture, work.spot.index + 1, work.spot.cut)
      expect stored_day(tab) == work.result() and tab.count(css(".held")) == 0
      tab.press("ctrl+z")
      expect stored_day(tab) == work.day and tab.is_disabled("Undo")
    }
  }
}

// Steps and questions that the page tests share.
import json
import test_tabs { BrowserTab, css, open_tab }
import ./game { Die, Game }

pub fn new_day() -> Game { Game([7, 6, 12, 6, 11, 8, 10]) }

// Rolls just the strands at these positions, which land on these faces.
pub fn roll(edit day: Game, positions: [Int], faces: [Int]) {
  for at in 0..day.strands.size {
    if day.strands[at].is_picked != positions.has(at) { day.make(:toggle(at)) }
  }

  thread = day.thread()
  day.roll(List.filled_by(faces.size, at => Die { sides: thread[at], face: faces[at] }))
}

pub fn open_with(day: Game) -> BrowserTab {
  tab = open_tab("/")
  tab.store(:unsent, "day", json.encode(day))
  tab.reload()
  tab
}

pub fn text(tab: BrowserTab, selector: Str) -> Text { tab.texts(css(selector)).join(" | ") }

pub fn number(tab: BrowserTab, selector: Str, attribute: Str) -> Text {
  written = tab.attribute(css(selector), attribute) else panic("there's no such attribute")
  (written.to_float() else panic("the attribute isn't a number")).to_fixed(1)
}

pub fn strands(tab: BrowserTab) -> Text { tab.texts(css(".strand .die text")).join(" ") }

pub fn rope_of(strand: Int) -> Text { ".strand:nth-child({strand}) .rope" }

// Strands are numbered from 1, as on the page. In a wide window each side is 15 pixels of rope.
pub fn aim(tab: BrowserTab, strand: Int, cut: Int) {
  tab.point_at(css(rope_of(strand)), F64(cut) * 15.0, 20.0)
}

pub fn press_rope(tab: BrowserTab, strand: Int, cut: Int = 1) {
  aim(tab, strand, cut)
  tab.pointer_down()
  tab.pointer_up()
}

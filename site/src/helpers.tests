// Steps and questions that the page tests share.
import test_tabs { BrowserTab, css }

pub fn text(tab: BrowserTab, selector: Str) -> Text { tab.texts(css(selector)).join(" | ") }

pub fn number(tab: BrowserTab, selector: Str, attribute: Str) -> Text {
  written = tab.attribute(css(selector), attribute) else panic("there's no such attribute")
  (written.to_float() else panic("the attribute isn't a number")).to_fixed(1)
}

pub fn strands(tab: BrowserTab) -> Text { tab.texts(css(".strand .die text")).join(" ") }

pub fn rope_of(strand: Int) -> Text { ".strand:nth-child({strand}) .rope" }

// Strands are numbered from 1, as on the page. In a wide window each side is 15 pixels of rope.
pub fn aim(tab: BrowserTab, strand: Int, cut: Int) {
  tab.point_at(css(rope_of(strand)), F64(cut) * 15.0, 20.0)
}

pub fn press_rope(tab: BrowserTab, strand: Int, cut: Int = 1) {
  aim(tab, strand, cut)
  tab.pointer_down()
  tab.pointer_up()
}

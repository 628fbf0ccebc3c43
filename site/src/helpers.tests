// Steps and questions that the page tests share.
import test_tabs { BrowserTab, css }

pub fn text(tab: BrowserTab, selector: Str) -> Text { tab.texts(css(selector)).join(" | ") }

pub fn number(tab: BrowserTab, selector: Str, attribute: Str) -> Text {
  written = tab.attribute(css(selector), attribute) else panic("there's no such attribute")
  (written.to_float() else panic("the attribute isn't a number")).to_fixed(1)
}

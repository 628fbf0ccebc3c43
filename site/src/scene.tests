import test_tabs { css, open_tab, wait }
import ./helpers { new_day, open_with, text }

with test_tabs

test "the giant aims a long thread above the eye, and worries about it" {
  tab = open_tab("/")
  expect tab.attribute(css(".reaching"), "transform") == "translate(-140 0)"
  tab.click("Strand 2, d20")
  expect tab.attribute(css(".reaching"), "transform") == "translate(-140 -45)"
  expect text(tab, "#remark") == "“That runs long. It wants less rope in it.”"
}

test "he celebrates only once the dice have landed" {
  var day = new_day()
  day.pass()
  day.make(:trim(0, 12))
  for at in 0..5 { day.make(:split(at, 2)) }

  tab = open_with(day)
  tab.click("Roll the thread")
  expect text(tab, "#remark") == "“Nobody breathe…”" and tab.count(css(".sparkle")) == 0
  wait(2s)
  expect text(tab, "#remark") == "“Ha! That's the miller's flour sack mended.”"
  expect tab.count(css(".sparkle")) == 1
}

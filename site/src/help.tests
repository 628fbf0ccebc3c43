import test_tabs { css, open_tab }
import ./helpers { aim, settle, strands, text }

with test_tabs

test "the instructions open and close, and the shortcuts wait meanwhile" {
  tab = open_tab("/")
  tab.click("How to play")
  expect tab.is_visible("How to thread a needle")
  tab.press("r")
  tab.click("To work")
  expect not tab.is_visible("How to thread a needle") and text(tab, "#verdict") == ""
}

test "keys choose a tool, undo and roll, but can't undo or repeat a roll" {
  tab = open_tab("/")
  tab.press("3")
  tab.press_in("Trim strand 1 to 10 of its 20 sides", "enter")
  tab.press_in("Trim strand 2 to 10 of its 20 sides", "enter")
  tab.press("ctrl+z")
  expect strands(tab) == "d10 d20 d20 d20 d20"
  for key in ["r", "r", "ctrl+z"] { tab.press(key) }

  settle(tab)
  expect strands(tab) == "d20 d20 d20 d20"
}

test "a key that interrupts a press calls off its cut" {
  (key, left) = each(("escape", "d20 d20 d20 d20 d20"), ("r", "d20 d20 d20 d20"))
  tab = open_tab("/")
  aim(tab, 2, 8)
  tab.pointer_down()
  tab.press(key)
  tab.point_at(css(".worktop"), 560.0, 95.0)
  tab.pointer_up()
  tab.reload()
  expect strands(tab) == left
}

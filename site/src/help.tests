import test_tabs { css, wait }
import ./helpers { bench, first_day, fresh, open_game, roll_face, settle, strands, text }

with test_tabs

test "the instructions open and close, and the shortcuts wait meanwhile" {
  tab = open_game()
  tab.click("How to play")
  expect tab.is_visible("How to thread a needle")
  expect text(tab, ".moves dt").ends_with("Reset | Roll | Splice")
  tab.press("r")
  tab.click("To work")
  expect not tab.is_visible("How to thread a needle") and text(tab, "#verdict") == ""
}

test "the key ? opens the instructions, and Escape closes them" {
  tab = open_game()
  tab.press("?")
  expect tab.is_visible("How to thread a needle")
  tab.press("escape")
  expect not tab.is_visible("How to thread a needle") and bench(tab) == fresh
}

test "the keys 1, 2 and 3 each take up their own tool" {
  tab = open_game()
  for (key, tool) in [("3", "Trim"), ("2", "Twist"), ("1", "Split")] {
    tab.press(key)
    expect text(tab, ".segmented [aria-pressed='true']") == tool
  }
}

test "keys choose a tool, undo and roll, but can't undo or repeat a roll" {
  tab = open_game()
  tab.press("3")
  tab.press_in("Trim strand 1 to 10 of its 20 sides", "enter")
  tab.press_in("Trim strand 2 to 10 of its 20 sides", "enter")
  tab.press("ctrl+z")
  expect strands(tab) == "d10 d20 d20 d20 d20"
  for key in ["r", "r", "ctrl+z"] { tab.press(key) }

  settle(tab)
  expect strands(tab) == "d20 d20 d20 d20"
}

test "a splice can be let go, brought back, picked and rolled with just a keyboard" {
  set_time_limit(120s)
  tab = open_game(day: first_day(), is_muted: true)
  roll_face(tab, 4)
  wait(2s)
  tab.press("enter")

  // Each of the four strands has a die and a rope.
  for _ in 0..9 { tab.press("tab") }

  expect tab.is_focused("Let it go")
  tab.press("enter")
  expect text(tab, ".slot small").starts_with("Missed, 4")
  for key in ["ctrl+z", "shift+tab", "shift+tab", "enter"] { tab.press(key) }

  roll_face(tab, 6)
  wait(2s)
  tab.press("enter")
  expect text(tab, ".slot small").starts_with("Spliced, 10") and tab.is_focused(css("#strands"))
}

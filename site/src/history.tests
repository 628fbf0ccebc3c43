// How far Undo goes back. reset.tests has how it meets Reset.
import test_tabs { css, wait }
import ./helpers {
  first_day, go_on, open_game, roll_face, rope_of, sail_open, stored_day, strands, text,
}

with test_tabs

test "Undo takes back letting go and the moves since the first roll, but not that roll" {
  set_time_limit(120s)
  tab = open_game(day: first_day(), is_muted: true)
  tab.click("Strand 2, d20")
  tab.click("Strand 2, d20")
  roll_face(tab, 4)
  wait(2s)
  go_on(tab, "Back to the bench")
  expect tab.is_disabled("Undo")
  tab.press_in(css(rope_of(1)), "enter")
  tab.click("Undo")
  go_on(tab, "Let it go")
  expect text(tab, ".slot small").starts_with("Missed, 4 | On offer")
  expect strands(tab) == "d20 d20 d20 d20" and text(tab, "#splits") == "6 splits left"
  tab.click("Undo")
  expect text(tab, ".faces text") == "4" and text(tab, "#splits") == "3 splits left"
  expect tab.is_disabled("Undo")
  tab.press("ctrl+z")
  expect stored_day(tab) == sail_open()
}

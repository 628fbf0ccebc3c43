import test_tabs { wait }
import ./helpers { down_to, open_game, other_day, roll, sail_open, sure_of_sack, text }

with test_tabs

test "every needle is listed with its eye and its pay" {
  tab = open_game()
  expect text(tab, ".slot .range") == "7–14 | 6–12 | 9–14 | 6–10 | 11–14 | 8–10 | 10–11"
  expect text(tab, ".slot .coin")
    == "6 coins | 8 coins | 10 coins | 13 coins | 16 coins | 21 coins | 26 coins"
}

test "each needle says what became of it, or what this roll would do to it" {
  set_time_limit(120s)
  var day = other_day()
  roll(edit day, [0, 1], [7, 8])
  roll(edit day, [0, 1], [7, 5])
  day.pass()
  day.make(:trim(0, 10))
  day.make(:split(0, 2))
  tab = open_game(day: day)
  past = "Missed, 15 | Threaded, 12 | Passed | On offer | Out of reach"
  expect text(tab, ".slot small") == "{past} | To come | To come" and text(tab, "#purse") == "8"
  tab.click("Strand 1, d2")
  expect text(tab, ".slot small") == "{past} | To come | Lost if you roll"
  expect text(tab, "#chance") == "0%" and tab.is_disabled("Roll the thread")
}

test "the purse and the needles wait for the dice to land" {
  tab = open_game(day: sure_of_sack())
  expect text(tab, "#count") == "6d2 fits in 64 of 64 rolls" and text(tab, "#chance") == "100%"
  tab.click("Roll the thread")
  expect text(tab, "#purse") == "0" and text(tab, ".slot.threaded .name") == ""
  wait(2s)
  expect text(tab, "#purse") == "8" and text(tab, ".slot.threaded .name") == "Sack"
}

test "an open needle and a spliced one stand out, and show the half that they pay" {
  var day = sail_open()
  roll(edit day, [0], [6])
  roll(edit day, [0], [6])
  roll(edit day, [0], [2])
  tab = open_game(day: day)
  expect text(tab, ".slot small")
    .starts_with("Spliced, 10 | Threaded, 6 | Open, short by 7 | To come")
  expect text(tab, ".slot .coin").starts_with("3 coins | 8 coins | 5 coins | 13 coins")
  expect text(tab, ".slot.spliced .name") == "Sail" and text(tab, ".slot.open .name") == "Saddle"
  expect text(tab, "#purse") == "11"
}

test "the later needles' warnings go by the rope that a splice would leave" {
  var day = down_to(:quilting, [14, 6, 4])
  roll(edit day, [0], [9])
  tab = open_game(day: day)
  expect text(tab, ".slot small").ends_with("Open, short by 2 | To come | To come")
  tab.click("Strand 2, d4")
  expect text(tab, "#count") == "9 + d4 fits in 3 of 4 rolls"
  expect text(tab, ".slot small").ends_with("Lost if you roll | Lost if you roll")
  expect text(tab, "#left") == "That leaves 6 for 2 more needles."
}

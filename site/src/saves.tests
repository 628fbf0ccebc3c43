// What a reload brings back. failed_saves.tests, two_tabs.tests and crashes.tests have the mishaps.
import json
import test_tabs { TabStorageArea, css, open_blank_tab, wait }
import ./helpers {
  down_to, go_on, open_game, opening, other_day, reload, roll, roll_face, strands, text, twist,
}

with test_tabs

test "a reload keeps the bench as it was" {
  tab = open_game()
  tab.press_in("Split strand 1 after 10 of its 20 sides", "enter")
  tab.reload()
  expect strands(tab) == "d10 d10 d20 d20 d20 d20" and text(tab, "#splits") == "2 splits left"
}

test "reloading while the dice tumble doesn't give the rope back" {
  set_time_limit(120s)
  tab = open_game(day: other_day(), is_muted: true)
  roll_face(tab, 15)
  tab.reload()
  expect strands(tab) == "d20 d20 d20 d20" and text(tab, ".chart h2") == "Sack needle: roll 6 to 12"
}

test "a reload or another tab finds the last needle still open, and the day not over" {
  set_time_limit(120s)
  tab = open_game(day: down_to(:pearl, [10, 3, 2]), is_muted: true)
  roll_face(tab, 6)
  wait(each(0s, 2s))
  reload(tab)
  for it in [tab, open_game()] {
    expect text(it, ".faces text") == "6" and strands(it) == "d3 d2"
    expect it.count(css(".summary")) == 0
  }

  tab.click("New day")
  tab.click("Keep playing")
  twist(tab, [1, 2])
  tab.click("Strand 1, d5")
  roll_face(tab, 5)
  tab.reload()
  expect text(tab, ".summary h2, #best") == "13 coins of 100 | Best day: 13 coins"
}

test "the best score waits for the last needle to be settled" {
  set_time_limit(120s)
  var begun = other_day()
  roll(edit begun, [0], [9])
  for _ in 0..5 { begun.pass() }

  tab = open_game(day: begun.after(:toggle(0)), is_muted: true)
  roll_face(tab, 6)
  wait(2s)
  go_on(tab, "Back to the bench")
  expect tab.stored(:unsent, "best") is none
  go_on(tab, "Let it go")
  expect tab.stored(:unsent, "best") == "6"
}

test "a saved game that breaks the rules is replaced by a first day" {
  honest = json.encode(other_day().after(:split(0, 5)))
  tab = open_game()
  tab.store(:unsent, "day", honest)
  expect strands(tab) == "d5 d15 d20 d20 d20 d20"
  tab.store(:unsent, "day", honest.replace(`"sides":5`, each(`"sides":6`, `"sides":1`, "?")))
  tab.reload()
  expect strands(tab) == "d20 d20 d20 d20 d20"
}

test "a day and a best score that an earlier release saved carry on, and don't come back later" {
  var begun = other_day()
  roll(edit begun, [0], [9])
  tab = open_blank_tab()
  tab.store(:local, "day", json.encode(begun))
  tab.store(:local, "best", "64")
  tab.visit("/")
  wait(opening)
  expect strands(tab) == "d20 d20 d20 d20" and text(tab, "#purse") == "6"
  for _ in 0..6 { go_on(tab, "Pass this needle") }

  tab.reload()
  expect text(tab, ".summary h2") == "6 coins of 100" and text(tab, "#best") == "Best day: 64 coins"
}

// The release before splices wrote this, after a d20 had rolled 4 for Sail.
const missed_before_splices = [
  `{"needles":[{"kind":"sail","low":6},{"kind":"sack","low":7},{"kind":"saddle","low":12},`,
  `{"kind":"darning","low":9},{"kind":"quilting","low":11},{"kind":"silk","low":8},`,
  `{"kind":"pearl","low":10}],"strands":[{"sides":20,"is_picked":false},`,
  `{"sides":20,"is_picked":false},{"sides":20,"is_picked":false},{"sides":20,"is_picked":false}],`,
  `"splits":6,"outcomes":[{"rolled":[{"sides":20,"face":4}]}]}`,
].join("")

test "a short miss that was saved before there were splices stays final" {
  tab = open_game()
  tab.store(each(TabStorageArea.unsent, :local), "day", missed_before_splices)
  tab.reload()
  expect text(tab, ".slot .range").starts_with("6–13")
  expect text(tab, ".slot small").starts_with("Missed, 4 | On offer")
  expect tab.is_visible("Pass this needle") and tab.is_disabled("Undo")
  expect text(tab, "#splits") == "6 splits left" and tab.count(css(".first-roll")) == 0
}

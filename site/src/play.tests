import json
import test_tabs { css, open_tab, wait }
import ./helpers { new_day, open_with, strands, text }

with test_tabs

test "a reload keeps the bench as it was" {
  tab = open_tab("/")
  tab.press_in("Split strand 1 after 10 of its 20 sides", "enter")
  tab.reload()
  expect strands(tab) == "d10 d10 d20 d20 d20 d20" and text(tab, "#splits") == "2 splits left"
}

test "reloading while the dice tumble doesn't give the rope back" {
  tab = open_tab("/")
  tab.click("Roll the thread")
  tab.reload()
  expect strands(tab) == "d20 d20 d20 d20" and text(tab, ".chart h2") == "Sack needle: roll 6 to 12"
}

test "one tab can't undo a roll that was made in another" {
  first = open_tab("/")
  first.click("Strand 2, d20")
  second = open_tab("/")
  second.click("Roll the thread")
  wait(2s)
  expect strands(first) == "d20 d20 d20" and first.is_disabled("Undo")
}

test "a saved game that breaks the rules is replaced by a first day" {
  honest = json.encode(new_day().after(:split(0, 5)))
  tab = open_tab("/")
  tab.store(:local, "day", honest)
  expect strands(tab) == "d5 d15 d20 d20 d20 d20"
  tab.store(:local, "day", honest.replace(`"sides":5`, each(`"sides":6`, `"sides":1`, "?")))
  tab.reload()
  expect strands(tab) == "d20 d20 d20 d20 d20"
}

test "the game goes on when the browser can't save it" {
  tab = open_tab("/")
  tab.set_storage_full(true)
  tab.click("Strand 2, d20")
  tab.click("Strand 3, d20")
  expect tab.count(css(".picked")) == 3
}

test "a roll that the browser can't save still stands, and is saved once there's room" {
  tab = open_with(new_day())
  tab.set_storage_full(true)
  tab.click("Roll the thread")
  wait(2s)
  tab.click("Next needle")
  tab.click("Strand 1, d20")
  expect strands(tab) == "d20 d20 d20 d20" and tab.count(css(".picked")) == 1
  tab.set_storage_full(false)
  tab.click("Strand 2, d20")
  tab.reload()
  expect strands(tab) == "d20 d20 d20 d20" and tab.count(css(".picked")) == 2
}

// A tab that's frozen, or in the back/forward cache, isn't told what the others save.
test "a tab that missed a roll catches up at its next press, and doesn't take the roll back" {
  set_time_limit(120s)
  tab = open_with(new_day())
  tab.click("Strand 2, d20")
  var elsewhere = new_day()
  helpers.roll(edit elsewhere, [0], [1])
  tab.store(:local, "day", json.encode(elsewhere), is_heard: false)
  tab.click(each("Strand 3, d20", "Pass this needle", "Undo", "Roll the thread"))
  expect tab.stored(:local, "day") == json.encode(elsewhere)
  expect strands(tab) == "d20 d20 d20 d20" and text(tab, "#verdict") == ""
  expect tab.is_disabled("Undo")
  tab.click("Strand 1, d20")
  expect text(tab, "#count") == "d20 fits in 7 of 20 rolls"
}

test "a tab that still shows a finished day doesn't throw away one that's under way" {
  var finished = new_day(), elsewhere = new_day()
  for _ in 0..7 { finished.pass() }
  helpers.roll(edit elsewhere, [0], [1])
  tab = open_with(finished)
  tab.store(:local, "day", json.encode(elsewhere), is_heard: false)
  tab.click(each("Start a new day", "Same needles again"))
  expect tab.stored(:local, "day") == json.encode(elsewhere) and strands(tab) == "d20 d20 d20 d20"
}

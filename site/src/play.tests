import json
import test_tabs { css, open_tab, wait }
import ./helpers { new_day, strands, text }

with test_tabs

test "a reload keeps the bench as it was" {
  tab = open_tab("/")
  tab.press_in("Split strand 1 after 10 of its 20 sides", "enter")
  tab.reload()
  expect strands(tab) == "d10 d10 d20 d20 d20 d20" and text(tab, "#splits") == "2 splits left"
}

test "reloading while the dice tumble doesn't give the rope back" {
  tab = open_tab("/")
  tab.click("Roll the thread")
  tab.reload()
  expect strands(tab) == "d20 d20 d20 d20" and text(tab, ".chart h2") == "Sack needle: roll 6 to 12"
}

test "one tab can't undo a roll that was made in another" {
  first = open_tab("/")
  first.click("Strand 2, d20")
  second = open_tab("/")
  second.click("Roll the thread")
  wait(2s)
  expect strands(first) == "d20 d20 d20" and first.is_disabled("Undo")
}

test "a saved game that breaks the rules is replaced by a first day" {
  honest = json.encode(new_day().after(:split(0, 5)))
  tab = open_tab("/")
  tab.store(:local, "day", honest)
  expect strands(tab) == "d5 d15 d20 d20 d20 d20"
  tab.store(:local, "day", honest.replace(`"sides":5`, each(`"sides":6`, `"sides":1`, "?")))
  tab.reload()
  expect strands(tab) == "d20 d20 d20 d20 d20"
}

test "the game goes on when the browser can't save it" {
  tab = open_tab("/")
  tab.set_storage_full(true)
  tab.click("Strand 2, d20")
  tab.click("Strand 3, d20")
  expect tab.count(css(".picked")) == 3
}

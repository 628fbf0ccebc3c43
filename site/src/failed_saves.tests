// What happens when the browser has no room to save the day.
import json
import test_tabs { BrowserTab, css, wait }
import ./helpers { open_game, other_day, roll, settle, store_day, strands, text, twist }

with test_tabs

test "the game goes on when the browser can't save it" {
  tab = open_game()
  tab.set_storage_full(true)
  tab.click("Strand 2, d20")
  tab.click("Strand 3, d20")
  expect tab.count(css(".picked")) == 3
}

test "a roll that the browser can't save still stands, and is saved once there's room" {
  tab = open_game(day: other_day())
  tab.set_storage_full(true)
  tab.click("Roll the thread")
  settle(tab)
  tab.click("Strand 1, d20")
  expect strands(tab) == "d20 d20 d20 d20" and tab.count(css(".picked")) == 1
  tab.set_storage_full(false)
  tab.click("Strand 2, d20")
  tab.reload()
  expect strands(tab) == "d20 d20 d20 d20" and tab.count(css(".picked")) == 2
}

test "a roll that the browser can't save is saved once there's room, without another move" {
  tab = open_game(day: other_day())
  tab.set_storage_full(true)
  tab.click("Roll the thread")
  wait(2s)
  tab.set_storage_full(false)
  wait(5s)
  tab.reload()
  expect strands(tab) == "d20 d20 d20 d20"
}

// Each of these begins at the last needle, with 6 coins earned.
fn make_unsaved(presses: [Str]) -> BrowserTab {
  var begun = other_day()
  roll(edit begun, [0], [9])
  for _ in 0..5 { begun.pass() }

  tab = open_game(day: begun, is_muted: true)
  tab.click("Strand 1, d20")
  tab.set_storage_full(true)
  for press in presses {
    tab.click(press)
    wait(2s)
    if tab.count(css(".tray")) == 1 { settle(tab) }
  }

  tab
}

const unsaved_changes: List<List<Str>> = [
  ["Strand 2, d20"],
  ["Undo"],
  ["Reset rope"],
  ["Roll the thread"],
  ["Pass this needle"],
  ["Pass this needle", "Start a new day"],
]

test "whatever couldn't be saved is saved once there's room, and a reload then changes nothing" {
  set_time_limit(120s)
  presses = unsaved_changes[each(0..unsaved_changes.size)]
  tab = make_unsaved(presses)
  tab.set_storage_full(false)
  wait(5s)
  before = text(tab, ".slot, #cost, .summary h2, #best")
  tab.reload()
  expect text(tab, ".slot, #cost, .summary h2, #best") == before and tab.browser_messages() == []
  if presses.has("Pass this needle") { expect tab.stored(:unsent, "best") == "6" }
}

test "whatever couldn't be saved, the browser asks before a reload loses it" {
  set_time_limit(120s)
  tab = make_unsaved(unsaved_changes[each(0..unsaved_changes.size)])
  tab.reload()
  expect tab.browser_messages() == ["Leave site?"]
}

test "trying a save again disturbs neither half a twist nor Undo" {
  tab = make_unsaved(["Strand 2, d20"])
  twist(tab, [1])
  wait(5s)
  tab.set_storage_full(false)
  wait(5s)
  expect tab.count(css(".held")) == 1 and tab.is_enabled("Undo")
}

test "trying a save again doesn't take back a roll that another tab has saved since" {
  tab = make_unsaved(["Strand 2, d20"])
  var elsewhere = other_day()
  roll(edit elsewhere, [0, 1], [1, 1])
  tab.set_storage_full(false)
  store_day(tab, elsewhere, is_heard: each(true, false))
  wait(5s)
  expect tab.stored(:unsent, "day") == json.encode(elsewhere)
}

// Reset rope on the page, and how it meets Undo, splices, reloads and other tabs.
import json
import test_tabs { BrowserTab, TabStorageArea, css, wait }
import ./helpers {
  bench, cut, first_day, fresh, go_on, open_game, reload, roll_face, sail_open, store_day,
  stored_day, strands, text, twist,
}

with test_tabs

fn split_and_trim(tab: BrowserTab) {
  cut(tab, :split, 1, 8)
  cut(tab, :trim, 2, 6)
}

test "Reset returns trimmed rope and spent splits, keeps the tool, and is one step for Undo" {
  tab = open_game(day: first_day(), is_muted: true)
  expect tab.is_disabled("Reset rope")
  split_and_trim(tab)
  expect bench(tab) == "d8* d6* d20 d20 d20 d20, 2 splits left"
  expect text(tab, "#cost") == "This thread uses 14 of your 94 sides of rope."
  expect text(tab, "#count") == "d8 + d6 fits in 33 of 48 rolls"
  worked = stored_day(tab)
  tab.click("Reset rope")
  expect bench(tab) == fresh and text(tab, "#count") == "d20 fits in 8 of 20 rolls"
  expect tab.is_disabled("Reset rope") and tab.attribute("Trim", "aria-pressed") == "true"
  expect tab.stored(:unsent, "day") == json.encode(first_day())
  tab.click("Undo")
  expect bench(tab) == "d8* d6* d20 d20 d20 d20, 2 splits left" and stored_day(tab) == worked
  expect text(tab, "#cost") == "This thread uses 14 of your 94 sides of rope."
  tab.click("Undo")
  expect bench(tab) == "d8* d12* d20 d20 d20 d20, 2 splits left"
}

test "Reset is disabled once moves cancel out, but not while a split is spent" {
  tab = open_game(day: first_day(), is_muted: true)
  tab.click("Strand 2, d20")
  expect tab.is_enabled("Reset rope")
  tab.click("Strand 2, d20")
  expect tab.is_disabled("Reset rope")
  cut(tab, :split, 1, 10)
  twist(tab, [1, 2])
  expect bench(tab) == "d20* d20 d20 d20 d20, 2 splits left"
  tab.click("Reset rope")
  expect bench(tab) == fresh
}

test "Reset leaves an earlier needle's work, roll and coins" {
  set_time_limit(120s)
  tab = open_game(day: first_day(), is_muted: true)
  cut(tab, :split, 1, 8)
  tab.click("Strand 2, d12")
  roll_face(tab, 7)
  wait(2s)
  go_on(tab, "Next needle")
  expect text(tab, ".chart h2") == "Sack needle: roll 6 to 12" and tab.is_disabled("Reset rope")
  tab.click("Strand 1, d12")
  cut(tab, :split, 1, 6)
  cut(tab, :trim, 6, 4)
  expect bench(tab) == "d6* d6* d20 d20 d20 d4, 4 splits left"
  expect text(tab, "#cost") == "This thread uses 12 of your 76 sides of rope."
  tab.click("Reset rope")
  expect bench(tab) == "d12 d20 d20 d20 d20, 5 splits left" and text(tab, "#purse") == "6"
  expect text(tab, "#cost") == "This thread uses 0 of your 92 sides of rope."
}

test "Reset leaves a pass, and applies to the passed needle once Undo has brought that back" {
  tab = open_game(day: first_day(), is_muted: true)
  cut(tab, :trim, 1, 14)
  go_on(tab, "Pass this needle")
  cut(tab, :split, 1, 7)
  tab.click("Reset rope")
  expect bench(tab) == "d14* d20 d20 d20 d20, 6 splits left"
  expect text(tab, "#cost") == "This thread uses 14 of your 94 sides of rope."
  expect text(tab, ".slot small").starts_with("Passed | On offer")
  for _ in 0..3 { tab.click("Undo") }

  expect bench(tab) == "d14* d20 d20 d20 d20, 3 splits left"
  expect text(tab, ".slot small").starts_with("On offer")
  tab.click("Reset rope")
  expect bench(tab) == fresh
}

test "Reset works after a reload, and from either of two tabs" {
  first = open_game(day: first_day(), is_muted: true)
  split_and_trim(first)
  first.reload()
  second = open_game()
  expect first.is_disabled("Undo")
  tabs = [first, second]
  tabs[each(0, 1)].click("Reset rope")
  for tab in tabs { expect bench(tab) == fresh and tab.is_disabled("Reset rope") }
}

// The release before Reset wrote this, after a trim and a pass.
const saved_before_reset = [
  `{"needles":[{"kind":"sail","low":7},{"kind":"sack","low":6},{"kind":"saddle","low":9},`,
  `{"kind":"darning","low":6},{"kind":"quilting","low":11},{"kind":"silk","low":8},`,
  `{"kind":"pearl","low":10}],"strands":[{"sides":14,"is_picked":true},`,
  `{"sides":20,"is_picked":false},{"sides":20,"is_picked":false},{"sides":20,"is_picked":false},`,
  `{"sides":20,"is_picked":false}],"splits":6,"outcomes":["passed"],"open_roll":[]}`,
].join("")

test "in a day that was saved before there was a Reset, it goes back to the bench as it was saved" {
  tab = open_game()
  tab.store(each(TabStorageArea.unsent, :local), "day", saved_before_reset)
  reload(tab)
  expect bench(tab) == "d14* d20 d20 d20 d20, 6 splits left" and tab.is_disabled("Reset rope")
  expect text(tab, ".slot small").starts_with("Passed | On offer")
  cut(tab, :trim, 1, 9)
  reload(tab)
  expect strands(tab) == "d9 d20 d20 d20 d20"
  tab.click("Reset rope")
  expect bench(tab) == "d14* d20 d20 d20 d20, 6 splits left"
}

test "Reset calls off half a twist, but half a twist alone doesn't enable it" {
  tab = open_game(day: first_day(), is_muted: true)
  twist(tab, [1])
  expect tab.is_disabled("Reset rope")
  cut(tab, :split, 1, 8)
  twist(tab, [6])
  expect tab.count(css(".held")) == 1
  tab.click("Reset rope")
  expect tab.count(css(".held")) == 0 and tab.attribute("Twist", "aria-pressed") == "true"
}

test "during a splice Reset goes back to the first roll, even after letting go is undone" {
  set_time_limit(120s)
  tab = open_game(day: first_day(), is_muted: true)
  cut(tab, :trim, 5, 9)
  roll_face(tab, 4)
  wait(2s)
  go_on(tab, "Back to the bench")
  expect tab.is_disabled("Reset rope")
  tab.click("Strand 1, d20")
  cut(tab, :split, 1, 10)
  go_on(tab, "Let it go")
  for press in ["Undo", "Reset rope"] { tab.click(press) }

  expect bench(tab) == "d20 d20 d20 d9, 3 splits left" and text(tab, ".faces text") == "4"
}

test "the takings have no Reset, but undoing the last pass brings it back" {
  tab = open_game(day: first_day(), is_muted: true)
  for _ in 0..6 { go_on(tab, "Pass this needle") }

  cut(tab, :trim, 1, 10)
  go_on(tab, "Pass this needle")
  expect not tab.is_visible("Reset rope")
  tab.click("Undo the pass")
  tab.click("Reset rope")
  expect bench(tab) == "d20* d20 d20 d20 d20, 21 splits left"
}

test "a tab that missed a roll can't bring its rope back with Reset, or with Undo after it" {
  tab = open_game(day: first_day(), is_muted: true)
  tab.click("Strand 2, d20")
  store_day(tab, sail_open(), is_heard: false)
  tab.click("Reset rope")
  expect stored_day(tab) == sail_open() and bench(tab) == "d20 d20 d20 d20, 3 splits left"
  expect tab.is_disabled("Undo")
}

test "Reset is next after Undo for a keyboard, which then goes on from the rope" {
  tab = open_game(day: first_day(), is_muted: true)
  split_and_trim(tab)
  tab.focus("Undo")
  tab.press("tab")
  expect tab.is_focused("Reset rope")
  tab.press(each("enter", "space"))
  expect bench(tab) == fresh and tab.is_focused(css("#strands"))
  tab.press("tab")
  expect tab.is_focused("Strand 1, d20")
  tab.press("ctrl+z")
  expect strands(tab) == "d8 d6 d20 d20 d20 d20"
}

test "a tap on Reset doesn't scroll a phone, and the keys still work after it" {
  tab = open_game(day: first_day().after(:split(0, 8)), touch_screen: (390, 800))
  top = tab.bounding_box(css("#strands")).y
  tab.tap("Reset rope")
  wait(1s)
  expect bench(tab) == fresh and tab.bounding_box(css("#strands")).y == top
  tab.press("ctrl+z")
  expect strands(tab) == "d8 d12 d20 d20 d20 d20"
}

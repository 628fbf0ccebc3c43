import json
import random
import test_tabs { BrowserTab, TabStorageArea, css, open_blank_tab, wait }
import ./game { Die }
import ./helpers {
  cut, down_to, go_on, open_game, opening, other_day, reload, roll_face, rope_of, sail_open, settle,
  store_day, stored_day, strands, text, twist,
}

with test_tabs

test "a reload keeps the bench as it was" {
  tab = open_game()
  tab.press_in("Split strand 1 after 10 of its 20 sides", "enter")
  tab.reload()
  expect strands(tab) == "d10 d10 d20 d20 d20 d20" and text(tab, "#splits") == "2 splits left"
}

test "reloading while the dice tumble doesn't give the rope back" {
  set_time_limit(120s)
  tab = open_game(day: other_day(), is_muted: true)
  roll_face(tab, 15)
  tab.reload()
  expect strands(tab) == "d20 d20 d20 d20" and text(tab, ".chart h2") == "Sack needle: roll 6 to 12"
}

// A browser that's killed can lose its last minute of writes to :local. A test can't kill it, so
// this drops those writes by hand.
test "a killed browser loses neither the day's rolls nor the best score" {
  tab = open_game(is_muted: true)
  go_on(tab, "Pass this needle")
  cut(tab, :trim, 1, 12)

  // The d12 becomes 6d2, which can't miss.
  for strand in 1..=5 { cut(tab, :split, strand, 2) }

  tab.click("Roll the thread")
  wait(2s)
  go_on(tab, "Next needle")
  for _ in 0..5 { go_on(tab, "Pass this needle") }

  for key in tab.stored_keys(:local) { tab.store(:local, key, none, is_heard: false) }

  tab.reload()
  expect text(tab, ".summary h2") == "8 coins of 100" and text(tab, "#best") == "Best day: 8 coins"
}

test "a day and a best score that an earlier release saved carry on, and don't come back later" {
  var begun = other_day()
  helpers.roll(edit begun, [0], [9])
  tab = open_blank_tab()
  tab.store(:local, "day", json.encode(begun))
  tab.store(:local, "best", "64")
  tab.visit("/")
  wait(opening)
  expect strands(tab) == "d20 d20 d20 d20" and text(tab, "#purse") == "6"
  for _ in 0..6 { go_on(tab, "Pass this needle") }

  tab.reload()
  expect text(tab, ".summary h2") == "6 coins of 100" and text(tab, "#best") == "Best day: 64 coins"
}

test "one tab can't undo a roll that was made in another" {
  first = open_game()
  first.click("Strand 2, d20")
  second = open_game()
  second.click("Roll the thread")
  wait(2s)
  expect strands(first) == "d20 d20 d20" and first.is_disabled("Undo")
}

test "a saved game that breaks the rules is replaced by a first day" {
  honest = json.encode(other_day().after(:split(0, 5)))
  tab = open_game()
  tab.store(:unsent, "day", honest)
  expect strands(tab) == "d5 d15 d20 d20 d20 d20"
  tab.store(:unsent, "day", honest.replace(`"sides":5`, each(`"sides":6`, `"sides":1`, "?")))
  tab.reload()
  expect strands(tab) == "d20 d20 d20 d20 d20"
}

test "the game goes on when the browser can't save it" {
  tab = open_game()
  tab.set_storage_full(true)
  tab.click("Strand 2, d20")
  tab.click("Strand 3, d20")
  expect tab.count(css(".picked")) == 3
}

test "a roll that the browser can't save still stands, and is saved once there's room" {
  tab = open_game(day: other_day())
  tab.set_storage_full(true)
  tab.click("Roll the thread")
  settle(tab)
  tab.click("Strand 1, d20")
  expect strands(tab) == "d20 d20 d20 d20" and tab.count(css(".picked")) == 1
  tab.set_storage_full(false)
  tab.click("Strand 2, d20")
  tab.reload()
  expect strands(tab) == "d20 d20 d20 d20" and tab.count(css(".picked")) == 2
}

test "a roll that the browser can't save is saved once there's room, without another move" {
  tab = open_game(day: other_day())
  tab.set_storage_full(true)
  tab.click("Roll the thread")
  wait(2s)
  tab.set_storage_full(false)
  wait(5s)
  tab.reload()
  expect strands(tab) == "d20 d20 d20 d20"
}

// Each of these begins at the last needle, with 6 coins earned.
fn make_unsaved(presses: [Str]) -> BrowserTab {
  var begun = other_day()
  helpers.roll(edit begun, [0], [9])
  for _ in 0..5 { begun.pass() }

  tab = open_game(day: begun, is_muted: true)
  tab.click("Strand 1, d20")
  tab.set_storage_full(true)
  for press in presses {
    tab.click(press)
    wait(2s)
    if tab.count(css(".tray")) == 1 { settle(tab) }
  }

  tab
}

const unsaved_changes: List<List<Str>> = [
  ["Strand 2, d20"],
  ["Undo"],
  ["Reset rope"],
  ["Roll the thread"],
  ["Pass this needle"],
  ["Pass this needle", "Start a new day"],
]

test "whatever couldn't be saved is saved once there's room, and a reload then changes nothing" {
  set_time_limit(120s)
  presses = unsaved_changes[each(0..unsaved_changes.size)]
  tab = make_unsaved(presses)
  tab.set_storage_full(false)
  wait(5s)
  before = text(tab, ".slot, #cost, .summary h2, #best")
  tab.reload()
  expect text(tab, ".slot, #cost, .summary h2, #best") == before and tab.browser_messages() == []
  if presses.has("Pass this needle") { expect tab.stored(:unsent, "best") == "6" }
}

test "whatever couldn't be saved, the browser asks before a reload loses it" {
  set_time_limit(120s)
  tab = make_unsaved(unsaved_changes[each(0..unsaved_changes.size)])
  tab.reload()
  expect tab.browser_messages() == ["Leave site?"]
}

test "trying a save again disturbs neither half a twist nor Undo" {
  tab = make_unsaved(["Strand 2, d20"])
  twist(tab, [1])
  wait(5s)
  tab.set_storage_full(false)
  wait(5s)
  expect tab.count(css(".held")) == 1 and tab.is_enabled("Undo")
}

test "trying a save again doesn't take back a roll that another tab has saved since" {
  tab = make_unsaved(["Strand 2, d20"])
  var elsewhere = other_day()
  helpers.roll(edit elsewhere, [0, 1], [1, 1])
  tab.set_storage_full(false)
  store_day(tab, elsewhere, is_heard: each(true, false))
  wait(5s)
  expect tab.stored(:unsent, "day") == json.encode(elsewhere)
}

// A tab that's frozen, or in the back/forward cache, isn't told what the others save.
test "a tab that missed a roll catches up at its next press, and doesn't take the roll back" {
  set_time_limit(120s)
  tab = open_game(day: other_day())
  tab.click("Strand 2, d20")
  var elsewhere = other_day()
  helpers.roll(edit elsewhere, [0], [20])
  store_day(tab, elsewhere, is_heard: false)
  go_on(tab, each("Strand 3, d20", "Pass this needle", "Undo", "Roll the thread"))
  expect tab.stored(:unsent, "day") == json.encode(elsewhere)
  expect strands(tab) == "d20 d20 d20 d20" and text(tab, "#verdict") == ""
  expect tab.is_disabled("Undo")
  tab.click("Strand 1, d20")
  expect text(tab, "#count") == "d20 fits in 7 of 20 rolls"
}

test "a tab that still shows a finished day doesn't throw away one that's under way" {
  var finished = other_day(), elsewhere = other_day()
  for _ in 0..7 { finished.pass() }
  helpers.roll(edit elsewhere, [0], [1])
  tab = open_game(day: finished)
  store_day(tab, elsewhere, is_heard: false)
  tab.click(each("Start a new day", "Same needles again"))
  expect tab.stored(:unsent, "day") == json.encode(elsewhere) and strands(tab) == "d20 d20 d20 d20"
}

test "Undo takes back letting go and the moves since the first roll, but not that roll" {
  set_time_limit(120s)
  tab = open_game(day: helpers.first_day(), is_muted: true)
  tab.click("Strand 2, d20")
  tab.click("Strand 2, d20")
  roll_face(tab, 4)
  wait(2s)
  go_on(tab, "Back to the bench")
  expect tab.is_disabled("Undo")
  tab.press_in(css(rope_of(1)), "enter")
  tab.click("Undo")
  go_on(tab, "Let it go")
  expect text(tab, ".slot small").starts_with("Missed, 4 | On offer")
  expect strands(tab) == "d20 d20 d20 d20" and text(tab, "#splits") == "6 splits left"
  tab.click("Undo")
  expect text(tab, ".faces text") == "4" and text(tab, "#splits") == "3 splits left"
  expect tab.is_disabled("Undo")
  tab.press("ctrl+z")
  expect stored_day(tab) == sail_open()
}

test "a reload or another tab finds the last needle still open, and the day not over" {
  set_time_limit(120s)
  tab = open_game(day: down_to(:pearl, [10, 3, 2]), is_muted: true)
  roll_face(tab, 6)
  wait(each(0s, 2s))
  reload(tab)
  for it in [tab, open_game()] {
    expect text(it, ".faces text") == "6" and strands(it) == "d3 d2"
    expect it.count(css(".summary")) == 0
  }

  tab.click("New day")
  tab.click("Keep playing")
  twist(tab, [1, 2])
  tab.click("Strand 1, d5")
  roll_face(tab, 5)
  tab.reload()
  expect text(tab, ".summary h2, #best") == "13 coins of 100 | Best day: 13 coins"
}

test "the best score waits for the last needle to be settled" {
  set_time_limit(120s)
  var begun = other_day()
  helpers.roll(edit begun, [0], [9])
  for _ in 0..5 { begun.pass() }

  tab = open_game(day: begun.after(:toggle(0)), is_muted: true)
  roll_face(tab, 6)
  wait(2s)
  go_on(tab, "Back to the bench")
  expect tab.stored(:unsent, "best") is none
  go_on(tab, "Let it go")
  expect tab.stored(:unsent, "best") == "6"
}

test "a tab that missed a splice can't throw it again, let it go or undo it" {
  set_time_limit(120s)
  tab = open_game(day: sail_open(), is_muted: true)
  tab.click("Strand 1, d20")
  var elsewhere = sail_open()
  helpers.roll(edit elsewhere, [0], [1])
  store_day(tab, elsewhere, is_heard: false)
  tab.click(each("Roll the splice", "Let it go", "Undo"))
  expect stored_day(tab) == elsewhere and text(tab, ".slot small").starts_with("Missed, 5")
}

// The release before splices wrote this, after a d20 had rolled 4 for Sail.
const missed_before_splices = [
  `{"needles":[{"kind":"sail","low":6},{"kind":"sack","low":7},{"kind":"saddle","low":12},`,
  `{"kind":"darning","low":9},{"kind":"quilting","low":11},{"kind":"silk","low":8},`,
  `{"kind":"pearl","low":10}],"strands":[{"sides":20,"is_picked":false},`,
  `{"sides":20,"is_picked":false},{"sides":20,"is_picked":false},{"sides":20,"is_picked":false}],`,
  `"splits":6,"outcomes":[{"rolled":[{"sides":20,"face":4}]}]}`,
].join("")

test "a short miss that was saved before there were splices stays final" {
  tab = open_game()
  tab.store(each(TabStorageArea.unsent, :local), "day", missed_before_splices)
  tab.reload()
  expect text(tab, ".slot .range").starts_with("6–13")
  expect text(tab, ".slot small").starts_with("Missed, 4 | On offer")
  expect tab.is_visible("Pass this needle") and tab.is_disabled("Undo")
  expect text(tab, "#splits") == "6 splits left" and tab.count(css(".first-roll")) == 0
}

type Step = pick | split | pass | undo | reset | roll | move_on | reload

fn take_step(tab: BrowserTab, step: Step) {
  has_bench = tab.count(css(".bench:not(.covered)")) == 1
  match step {
    :pick => if has_bench { tab.click(css(".strand:first-child .die")) }
    :split => if has_bench { tab.press_in(css(".strand:first-child .rope"), "enter") }
    :pass => if has_bench { go_on(tab, css(".bench footer button:not(.primary)")) }
    :undo => tab.press("ctrl+z")
    :reset => if has_bench and tab.is_enabled("Reset rope") { tab.click("Reset rope") }
    :roll => {
      // Most rolls would otherwise be refused, since each leaves the thread empty.
      if has_bench and tab.count(css(".picked")) == 0 { tab.click(css(".strand:last-child .die")) }
      tab.press("r")
    }
    :move_on => {
      wait(2s)
      if tab.count(css(".tray")) == 1 { go_on(tab, css(".tray button")) }
    }
    :reload => reload(tab)
  }
}

// Each roll in turn, with the position of its needle.
fn saved_rolls(tab: BrowserTab) -> List<(Int, List<Die>)> {
  saved = stored_day(tab)
  var rolls = List<(Int, List<Die>)>()
  for at, outcome in saved.outcomes {
    if outcome is :rolled(thrown) | :spliced(thrown, _) { rolls.push((at, thrown)) }
    if outcome is :spliced(_, splice) { rolls.push((at, [splice])) }
  }

  if saved.is_open() { rolls.push((saved.outcomes.size, saved.open_roll)) }

  rolls
}

test "whatever two tabs do in turn, each roll stays, and both show the same rope" {
  set_time_limit(180s)
  var generator = random.new(each(0..4))
  tabs = [open_game(day: other_day(), is_muted: true), open_game()]
  var rolls = saved_rolls(tabs[0]), turn = 0
  for _ in 0..50 {
    if generator.chance(0.25) { turn = 1 - turn }
    step = try generator.choice(Step.all)
    take_step(tabs[turn], step)
    now = saved_rolls(tabs[0])
    expect now == rolls or (step == :roll and now[..now.size - 1] == rolls)
    if tabs.all(tab => tab.count(css(".tray")) == 0) { expect strands(tabs[0]) == strands(tabs[1]) }
    rolls = now
  }

  expect rolls.size > 0
}

// After a crash, the page opens on a day that was saved some rolls ago. Stet puts the latest day
// back a moment later, unless the page has saved another by then.
fn put_back(tab: BrowserTab, stale: Game, latest: Game) {
  if stored_day(tab) == stale { store_day(tab, latest) }
}

test "after a crash, a click or R as the page opens doesn't lose the latest rolls" {
  var latest = helpers.first_day()
  for face in [10, 20, 12] { helpers.roll(edit latest, [0], [face]) }

  tab = open_game(day: helpers.first_day(), is_muted: true, pause: 0s)
  if each(true, false) { tab.click("Strand 2, d20") } else { tab.press("r") }
  wait(600ms)
  put_back(tab, helpers.first_day(), latest)
  for _ in 0..2 {
    expect text(tab, ".slot small")
      .starts_with("Threaded, 10 | Missed, 20 | Threaded, 12 | On offer")
    expect strands(tab) == "d20 d20" and text(tab, "#splits") == "12 splits left"
    tab.reload()
  }
}

fn stale_days() -> List<Game> {
  var finished = other_day()
  for _ in 0..7 { finished.pass() }

  [other_day().after(:split(0, 8)), sail_open().after(:toggle(0)), finished]
}

// This presses whatever Tab reaches, so it covers a control that's added later too.
test "for most of its first second, the page saves nothing, whatever it shows and is pressed" {
  set_time_limit(180s)
  stale = stale_days()[each(0..3)]
  tab = open_game(day: stale, is_muted: true, pause: each(0ms, 900ms))
  var pressed = Set<Text>()
  for _ in 0..30 {
    tab.press("tab")
    if tab.count(css("button:focus")) == 0 { continue }
    pressed.add(tab.name_of(css(":focus")))
    tab.press("enter")
    if tab.is_visible("Start over") { tab.press_in("Start over", "enter") }
    if tab.is_visible("To work") { tab.press_in("To work", "enter") }
    for key in ["r", "ctrl+z"] { tab.press(key) }

    expect tab.stored_keys(:unsent) == ["day"] and stored_day(tab) == stale
  }

  expect pressed.has("New day") and pressed.size >= tab.count(css("button:enabled"))
}

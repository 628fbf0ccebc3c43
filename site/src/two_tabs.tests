// That two tabs play the same day, and neither takes back the other's rolls.
import json
import random
import test_tabs { BrowserTab, css, wait }
import ./game { Die }
import ./helpers {
  go_on, open_game, other_day, reload, roll, sail_open, store_day, stored_day, strands, text,
}

with test_tabs

test "one tab can't undo a roll that was made in another" {
  first = open_game()
  first.click("Strand 2, d20")
  second = open_game()
  second.click("Roll the thread")
  wait(2s)
  expect strands(first) == "d20 d20 d20" and first.is_disabled("Undo")
}

// A tab that's frozen, or in the back/forward cache, isn't told what the others save.
test "a tab that missed a roll catches up at its next press, and doesn't take the roll back" {
  set_time_limit(120s)
  tab = open_game(day: other_day())
  tab.click("Strand 2, d20")
  var elsewhere = other_day()
  roll(edit elsewhere, [0], [20])
  store_day(tab, elsewhere, is_heard: false)
  go_on(tab, each("Strand 3, d20", "Pass this needle", "Undo", "Roll the thread"))
  expect tab.stored(:unsent, "day") == json.encode(elsewhere)
  expect strands(tab) == "d20 d20 d20 d20" and text(tab, "#verdict") == ""
  expect tab.is_disabled("Undo")
  tab.click("Strand 1, d20")
  expect text(tab, "#count") == "d20 fits in 7 of 20 rolls"
}

test "a tab that still shows a finished day doesn't throw away one that's under way" {
  var finished = other_day(), elsewhere = other_day()
  for _ in 0..7 { finished.pass() }
  roll(edit elsewhere, [0], [1])
  tab = open_game(day: finished)
  store_day(tab, elsewhere, is_heard: false)
  tab.click(each("Start a new day", "Same needles again"))
  expect tab.stored(:unsent, "day") == json.encode(elsewhere) and strands(tab) == "d20 d20 d20 d20"
}

test "a tab that missed a splice can't throw it again, let it go or undo it" {
  set_time_limit(120s)
  tab = open_game(day: sail_open(), is_muted: true)
  tab.click("Strand 1, d20")
  var elsewhere = sail_open()
  roll(edit elsewhere, [0], [1])
  store_day(tab, elsewhere, is_heard: false)
  tab.click(each("Roll the splice", "Let it go", "Undo"))
  expect stored_day(tab) == elsewhere and text(tab, ".slot small").starts_with("Missed, 5")
}

type Step = pick | split | pass | undo | reset | roll | move_on | reload

fn take_step(tab: BrowserTab, step: Step) {
  has_bench = tab.count(css(".bench:not(.covered)")) == 1
  match step {
    :pick => if has_bench { tab.click(css(".strand:first-child .die")) }
    :split => if has_bench { tab.press_in(css(".strand:first-child .rope"), "enter") }
    :pass => if has_bench { go_on(tab, css(".bench footer button:not(.primary)")) }
    :undo => tab.press("ctrl+z")
    :reset => if has_bench and tab.is_enabled("Reset rope") { tab.click("Reset rope") }
    :roll => {
      // Most rolls would otherwise be refused, since each leaves the thread empty.
      if has_bench and tab.count(css(".picked")) == 0 { tab.click(css(".strand:last-child .die")) }
      tab.press("r")
    }
    :move_on => {
      wait(2s)
      if tab.count(css(".tray")) == 1 { go_on(tab, css(".tray button")) }
    }
    :reload => reload(tab)
  }
}

// Each roll in turn, with the position of its needle.
fn saved_rolls(tab: BrowserTab) -> List<(Int, List<Die>)> {
  saved = stored_day(tab)
  var rolls = List<(Int, List<Die>)>()
  for at, outcome in saved.outcomes {
    if outcome is :rolled(thrown) | :spliced(thrown, _) { rolls.push((at, thrown)) }
    if outcome is :spliced(_, splice) { rolls.push((at, [splice])) }
  }

  if saved.is_open() { rolls.push((saved.outcomes.size, saved.open_roll)) }

  rolls
}

test "whatever two tabs do in turn, each roll stays, and both show the same rope" {
  set_time_limit(180s)
  var generator = random.new(each(0..4))
  tabs = [open_game(day: other_day(), is_muted: true), open_game()]
  var rolls = saved_rolls(tabs[0]), turn = 0
  for _ in 0..50 {
    if generator.chance(0.25) { turn = 1 - turn }
    step = try generator.choice(Step.all)
    take_step(tabs[turn], step)
    now = saved_rolls(tabs[0])
    expect now == rolls or (step == :roll and now[..now.size - 1] == rolls)
    if tabs.all(tab => tab.count(css(".tray")) == 0) { expect strands(tabs[0]) == strands(tabs[1]) }
    rolls = now
  }

  expect rolls.size > 0
}

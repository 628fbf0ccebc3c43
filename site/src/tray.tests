import json
import test_tabs { css, wait }
import ./game { Die, Game, Outcome }
import ./helpers {
  down_to, first_day, go_on, open_game, other_day, roll_face, sail_open, settle, store_day, strands,
  text,
}

with test_tabs

test "each roll gets the verdict that its face deserves, and uses up its strand" {
  set_time_limit(120s)
  tab = open_game()
  tab.click("Strand 1, d20")
  for at, (low, high, coins) in [(7, 14, 6), (6, 12, 8), (9, 14, 10), (6, 10, 13)] {
    tab.click("Strand 1, d20")
    tab.click("Roll the thread")
    wait(2s)
    face = text(tab, ".face text").to_int() else panic("the die has no face")
    expected = if face < low {
      "Too short by {low - face}. A splice would pay {coins / 2} coins."
    } else if face > high {
      "Too long by {face - high}."
    } else {
      "Through the eye! You earn {coins} coins."
    }

    expect text(tab, "#verdict") == expected and text(tab, ".rolled") == "{face}"
    settle(tab)
    expect text(tab, "#cost") == "This thread uses 0 of your {80 - 20 * at} sides of rope."
  }
}

test "the total is the sum of the faces, and the chart stays on the thread that was rolled" {
  tab = open_game()
  tab.click("Strand 2, d20")
  tab.click("Roll the thread")
  wait(2s)
  faces = tab.texts(css(".face text")).filter_map(face => face.to_int())
  expect faces.size == 2 and text(tab, "#total") == "= {faces.sum()}"
  expect text(tab, "#count") == "2d20 fits in 76 of 400 rolls" and text(tab, "#next-chance") == ""
  expect text(tab, "#used") == "40 sides of rope are used up."
}

test "a roll happens once, can't be hurried and can't be undone" {
  tab = open_game()
  tab.click("Strand 2, d20")
  tab.double_click("Roll the thread")
  expect text(tab, "#verdict") == "Steady…" and tab.is_disabled("Next needle")
  wait(2s)
  is_short = text(tab, "#verdict").starts_with("Too short")
  expect tab.is_focused(if is_short { "Back to the bench" } else { "Next needle" })
  tab.press("enter")
  expect strands(tab) == "d20 d20 d20" and tab.is_focused(css("#strands"))
  expect tab.is_disabled("Undo") and tab.is_disabled(css(".bench .primary"))
}

test "each die is rolled by itself, and can land on its lowest face or its highest" {
  var day = other_day()
  for _ in 0..4 { day.pass() }

  for at in 0..9 { day.make(:split(at, 2)) }

  tab = open_game(day: day)
  tab.click("Roll the thread")
  wait(2s)
  faces = tab.texts(css(".face text"))
  expect faces.size == 10 and faces.has("1") and faces.has("2")
}

test "a d20 shows every face, hits about as often as the chart says, and is saved as it's shown" {
  set_time_limit(180s)
  tab = open_game(is_muted: true)
  var faces = List<Int>()
  for _ in 0..200 {
    store_day(tab, other_day())
    expect text(tab, "#chance") == "40%"
    tab.click("Roll the thread")
    wait(1200ms)
    face = try text(tab, ".face text").to_int()
    saved = try json.try_decode<Game>(try tab.stored(:unsent, "day"))
    thrown = [Die { sides: 20, face }]
    if face < 7 {
      expect saved.outcomes == [] and saved.open_roll == thrown
    } else {
      expect saved.outcomes == [Outcome.rolled(thrown)] and saved.open_roll == []
    }

    faces.push(face)
  }

  // 80 hits are expected, give or take 7. A second try after each miss would make it 128.
  expect Set.of(faces).size == 20 and 55 <= faces.count(face => 7 <= face <= 14) <= 105
}

test "a short roll says what a splice would pay, but nothing gives it away before it lands" {
  set_time_limit(120s)
  (day, label, pay) =
    each((first_day(), "Next needle", 3), (down_to(:pearl, [10, 5]), "Count the coins", 13))
  tab = open_game(day: day, is_muted: true)
  roll_face(tab, 6)
  expect text(tab, "#verdict") == "Steady…" and text(tab, ".tray button") == label
  expect not text(tab, ".slot small").contains("Open") and tab.count(css(".first-roll")) == 0
  wait(2s)
  short_by = (try day.offered()).low - 6
  expect text(tab, "#verdict") == "Too short by {short_by}. A splice would pay {pay} coins."
  expect text(tab, ".slot small").contains("Open") and tab.is_focused("Back to the bench")
}

test "a splice's face is added to the first total, and settles the needle either way" {
  set_time_limit(120s)
  (face, verdict, standing, purse) = each(
    (6, "Through the eye! You earn 3 coins.", "Spliced, 10", "3"),
    (2, "Too short by 1.", "Missed, 6", "0"),
  )
  tab = open_game(day: sail_open().after(:split(0, 10)), is_muted: true)
  tab.click("Strand 1, d10")
  roll_face(tab, face)
  expect text(tab, "#purse") == "0" and text(tab, ".slot small").starts_with("Open, short by 3")
  wait(2s)
  expect text(tab, "#start, .face text, #total") == "4 + | {face} | = {4 + face}"
  expect text(tab, "#verdict") == verdict and text(tab, ".rolled") == "{4 + face}"
  go_on(tab, "Next needle")
  expect text(tab, ".slot small").starts_with("{standing} | On offer")
    and text(tab, "#purse") == purse
  expect strands(tab) == "d10 d20 d20 d20" and text(tab, "#splits") == "5 splits left"
  expect tab.is_disabled("Undo") and tab.count(css(".first-roll")) == 0
}

import test_tabs { css, wait }
import ./game { Game }
import ./helpers {
  day_threading, down_to, go_on, open_game, other_day, reload, roll, sail_open, settle, strands,
  text,
}
import ./needles { Kind }

with test_tabs

fn at_last_needle() -> Game {
  var day = other_day()
  day.make(:split(0, 10))
  roll(edit day, [0, 1], [4, 10])
  day.pass()
  roll(edit day, [0], [11])

  // This lets the short roll go, and then passes a needle.
  day.pass()
  day.pass()
  roll(edit day, [0], [11])
  day.pass()
  day
}

test "the summary lists each roll, and sets the takings against the odds" {
  tab = open_game(day: at_last_needle())
  go_on(tab, "Pass this needle")
  expect text(tab, ".summary h2") == "22 coins of 100" and text(tab, "#rank") == "Net Mender"
  expect text(tab, ".summary tbody td, .summary tbody th")
    == [
      "Sail 7–14 | 2d10 | 64% | 14 | 6",
      "Saddle 12–17 | d20 | 30% | 11 | 0",
      "Quilting 11–14 | d20 | 20% | 11 | 16",
    ].join(" | ")

  // That's 0.64 × 6 + 0.3 × 10 + 0.2 × 16, or 3.84 + 3 + 3.2.
  expect text(tab, "#luck") == "On average, your threads would earn 10.0. The dice were kind."
  expect tab.count(css("#splices")) == 0
}

test "the same needles come back with fresh rope, and a worse day leaves the best alone" {
  tab = open_game(day: at_last_needle())
  eyes = text(tab, ".slot .range")
  go_on(tab, "Pass this needle")
  tab.click("Same needles again")
  expect text(tab, ".slot .range") == eyes and strands(tab) == "d20 d20 d20 d20 d20"
  expect text(tab, "#purse") == "0" and tab.is_disabled("Undo")
  for _ in 0..7 { go_on(tab, "Pass this needle") }

  reload(tab)
  expect text(tab, "#best") == "Best day: 22 coins"
  expect text(tab, "#luck") == "You didn't roll a single thread."
  tab.click("Start a new day")
  expect text(tab, ".slot .range") != eyes and text(tab, "#splits") == "3 splits left"
}

test "passing the last needle by mistake can be undone" {
  tab = open_game(day: at_last_needle())
  go_on(tab, "Pass this needle")
  tab.click("Undo the pass")
  expect text(tab, ".chart h2") == "Pearl needle: roll 10 to 11"
  expect text(tab, "#left") == "It's the last needle, but a splice would need spare rope."
}

test "a day isn't given up without asking, and giving up in mid-roll leaves nothing behind" {
  tab = open_game()
  tab.click("Roll the thread")
  tab.click("New day")
  tab.click("Keep playing")
  expect text(tab, "#verdict") == "Steady…"
  tab.click("New day")
  tab.click("Start over")
  wait(2s)
  expect text(tab, "#verdict") == "" and strands(tab) == "d20 d20 d20 d20 d20"
}

test "New day asks first while the last roll is still in the air" {
  tab = open_game(day: at_last_needle().after(:toggle(0)))
  tab.click("Roll the thread")
  tab.click("New day")
  tab.click("Keep playing")
  settle(tab)
  expect tab.texts(css(".summary tbody tr")).size == 4
}

test "at every stage of a day, New day asks unless the takings are on show" {
  set_time_limit(120s)

  // A roll ends the day if it's for the last needle, or if it uses all the rope.
  var day = other_day()
  for _ in 0..each(0, 6) { day.pass() }

  for at in 1..each(1, 5) { day.make(:toggle(at)) }

  tab = open_game(day: day, is_muted: true)
  stage = each(0..4)
  if stage >= 1 { tab.click("Roll the thread") }
  if stage >= 2 { wait(2s) }
  if stage >= 3 { go_on(tab, css(".tray button")) }

  shows_takings = tab.count(css(".summary")) == 1
  saved = tab.stored(:unsent, "day")
  tab.click("New day")
  expect tab.is_visible("Give up on this day?") == not shows_takings
  expect (tab.stored(:unsent, "day") != saved) == shows_takings
}

test "a saved best score that no day could earn is dropped" {
  (saved, shown) = each(("100", 100), ("101", 22), ("5000", 22), ("-1", 22), ("21", 22))
  tab = open_game(day: at_last_needle())
  tab.store(:unsent, "best", saved)
  reload(tab)
  go_on(tab, "Pass this needle")
  expect text(tab, "#best") == "Best day: {shown} coins"
    and tab.stored(:unsent, "best") == "{shown}"
}

test "a tab that missed a better day doesn't lower the best score" {
  tab = open_game(day: at_last_needle())
  tab.store(:unsent, "best", "64", is_heard: false)
  go_on(tab, "Pass this needle")
  expect text(tab, "#best") == "Best day: 64 coins" and tab.stored(:unsent, "best") == "64"
}

test "each new day has a deal of its own" {
  tab = open_game()
  var deals = Set<Text>()
  for _ in 0..4 {
    tab.click("New day")
    tab.click("Start over")
    deals.add(text(tab, ".slot .range"))
  }

  expect deals.size == 4
}

test "a splice has its own row, and the average and the luck go by first rolls alone" {
  var day = sail_open().after(:split(0, 10))
  roll(edit day, [0], [6])
  for _ in 0..5 { day.pass() }

  roll(edit day, [0], [6])
  day.make(:trim(0, 5))
  roll(edit day, [0], [5])
  tab = open_game(day: day)
  expect text(tab, ".summary h2") == "16 coins of 100"
  expect text(tab, ".summary tbody td, .summary tbody th")
    == [
      "Sail 7–14 | d20 | 40% | 4 | 0",
      "Sail splice | 4 + d10 | 80% | 10 | 3",
      "Pearl 10–11 | d10 | 10% | 6 | 0",
      "Pearl splice | 6 + d5 | 40% | 11 | 13",
    ].join(" | ")

  // That's 0.4 × 6 + 0.1 × 26. With the splices' coins counted, the dice would have been kind.
  expect text(tab, "#luck")
    == "On average, your first rolls would earn 5.0. The dice were about fair."
  expect text(tab, "#splices") == "Splices earned 16 coins."
}

test "the rank and the best score count a splice's coins, and one that missed still has its line" {
  (face, rank, best, earned) = each((3, "Net Mender", 21, 8), (11, "All Thumbs", 13, 0))
  var day = down_to(:darning, [20, 20, 20, 20])
  roll(edit day, [0], [6])
  roll(edit day, [0], [9])
  roll(edit day, [0], [face])
  day.pass()
  tab = open_game(day: day)
  go_on(tab, "Pass this needle")
  expect text(tab, "#rank, #splices, #best")
    == "{rank} | Splices earned {earned} coins. | Best day: {best} coins"
}

test "letting the last needle go by mistake can be undone" {
  var day = each(down_to(:pearl, [10, 5]), down_to(:quilting, [10, 5]))
  roll(edit day, [0], [6])
  tab = open_game(day: day)
  go_on(tab, "Let it go")
  tab.click("Undo letting go")
  expect text(tab, "#gap").starts_with("You rolled 6,") and strands(tab) == "d5"
}

const ranked_days: List<(List<Kind>, Int, Str)> = [
  ([:sail, :darning], 19, "All Thumbs"),
  ([:silk], 21, "Net Mender"),
  ([:darning, :pearl], 39, "Net Mender"),
  ([:sail, :sack, :pearl], 40, "Journeyman"),
  ([:darning, :silk, :pearl], 60, "Master Tailor"),
  ([:sail, :sack, :saddle, :darning, :quilting, :pearl], 79, "Master Tailor"),
  ([:sack, :saddle, :quilting, :silk, :pearl], 81, "Tailor to the Queen"),
  ([:sail, :sack, :saddle, :darning, :quilting, :silk, :pearl], 100, "Legend of the Harbor"),
]

test "the takings give each day its coins and its rank" {
  set_time_limit(120s)
  (threaded, coins, rank) = ranked_days[each(0..ranked_days.size)]
  tab = open_game(day: day_threading(threaded))
  expect text(tab, ".summary h2, #rank") == "{coins} coins of 100 | {rank}"
}

// That a killed browser loses no rolls. test/crash.mjs kills a real one.
import test_tabs { BrowserTab, css, wait }
import ./game { Game }
import ./helpers {
  cut, first_day, go_on, open_game, other_day, roll, sail_open, store_day, stored_day, strands,
  text,
}

with test_tabs

// A browser that's killed can lose its last minute of writes to :local. A test can't kill it, so
// this drops those writes by hand.
test "a killed browser loses neither the day's rolls nor the best score" {
  tab = open_game(is_muted: true)
  go_on(tab, "Pass this needle")
  cut(tab, :trim, 1, 12)

  // The d12 becomes 6d2, which can't miss.
  for strand in 1..=5 { cut(tab, :split, strand, 2) }

  tab.click("Roll the thread")
  wait(2s)
  go_on(tab, "Next needle")
  for _ in 0..5 { go_on(tab, "Pass this needle") }

  for key in tab.stored_keys(:local) { tab.store(:local, key, none, is_heard: false) }

  tab.reload()
  expect text(tab, ".summary h2") == "8 coins of 100" and text(tab, "#best") == "Best day: 8 coins"
}

// After a crash, the page opens on a day that was saved some rolls ago. Stet puts the latest day
// back a moment later, unless the page has saved another by then.
fn put_back(tab: BrowserTab, stale: Game, latest: Game) {
  if stored_day(tab) == stale { store_day(tab, latest) }
}

test "after a crash, a click or R as the page opens doesn't lose the latest rolls" {
  var latest = first_day()
  for face in [10, 20, 12] { roll(edit latest, [0], [face]) }

  tab = open_game(day: first_day(), is_muted: true, pause: 0s)
  if each(true, false) { tab.click("Strand 2, d20") } else { tab.press("r") }
  wait(600ms)
  put_back(tab, first_day(), latest)
  for _ in 0..2 {
    expect text(tab, ".slot small")
      .starts_with("Threaded, 10 | Missed, 20 | Threaded, 12 | On offer")
    expect strands(tab) == "d20 d20" and text(tab, "#splits") == "12 splits left"
    tab.reload()
  }
}

fn stale_days() -> List<Game> {
  var finished = other_day()
  for _ in 0..7 { finished.pass() }

  [other_day().after(:split(0, 8)), sail_open().after(:toggle(0)), finished]
}

// This presses whatever Tab reaches, so it covers a control that's added later too.
test "for most of its first second, the page saves nothing, whatever it shows and is pressed" {
  set_time_limit(180s)
  stale = stale_days()[each(0..3)]
  tab = open_game(day: stale, is_muted: true, pause: each(0ms, 900ms))
  var pressed = Set<Text>()
  for _ in 0..30 {
    tab.press("tab")
    if tab.count(css("button:focus")) == 0 { continue }
    pressed.add(tab.name_of(css(":focus")))
    tab.press("enter")
    if tab.is_visible("Start over") { tab.press_in("Start over", "enter") }
    if tab.is_visible("To work") { tab.press_in("To work", "enter") }
    for key in ["r", "ctrl+z"] { tab.press(key) }

    expect tab.stored_keys(:unsent) == ["day"] and stored_day(tab) == stale
  }

  expect pressed.has("New day") and pressed.size >= tab.count(css("button:enabled"))
}

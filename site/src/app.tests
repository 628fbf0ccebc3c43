import test_tabs { css, wait }
import ./helpers { double_press, go_on, open_game, other_day, roll, settle, text }

with test_tabs

test "the page remembers that it was muted" {
  tab = open_game()
  expect tab.attribute("Mute", "aria-pressed") == "false"
  tab.click("Mute")
  tab.reload()
  expect tab.attribute("Mute", "aria-pressed") == "true"
}

test "every screen fits a small phone" {
  set_time_limit(120s)
  tab = open_game()
  tab.resize(320, 640)
  expect not tab.overflows_horizontally(css("html"))
    and not tab.overflows_horizontally(css(".bench"))
  tab.click("Roll the thread")
  wait(2s)
  expect not tab.overflows_horizontally(css("html"))
  settle(tab)
  for _ in 0..6 { go_on(tab, "Pass this needle") }

  expect tab.is_visible("Start a new day") and not tab.overflows_horizontally(css("html"))
}

test "pressing things at random never breaks the page" {
  set_time_limit(180s)
  open_game().run_random_steps(100)
}

test "every tip that a mouse can bring up, the keyboard can too" {
  set_time_limit(120s)
  tab = open_game()
  var tips = Set<Text>()

  // Tab goes from control to control, and the arrows may move within one.
  for _ in 0..22 {
    tab.press("tab")
    for key in ["home"] + List.filled(30, "right") {
      if tab.count(css("[data-tip]:focus")) == 0 { break }
      tab.press(key)
      tips.add(try tab.attribute(css(":focus"), "data-tip"))
    }
  }

  expect tips.size == tab.count(css("[data-tip]"))
}

test "a splice can be played by touch on a small phone, after the most dice that can fall short" {
  set_time_limit(120s)

  // Saddle's eye starts at 12, and eleven dice show 1.
  var day = other_day()
  for _ in 0..2 { day.pass() }

  for at in 0..9 { day.make(:split(at, 2)) }

  roll(edit day, List.filled_by(11, at => at), List.filled(11, 1))
  tab = open_game(day: day, touch_screen: (320, 640))
  expect tab.count(css(".faces span")) == 11 and not tab.overflows_horizontally(css(".bench"))
  tab.tap("Strand 1, d20")
  tab.tap("Roll the splice")
  wait(2s)
  expect text(tab, "#start") == "11 +" and not tab.overflows_horizontally(css("html"))
  tab.tap("Next needle")
  for _ in 0..4 {
    wait(double_press)
    tab.tap("Pass this needle")
  }

  expect tab.is_visible("Saddle splice") and not tab.overflows_horizontally(css("html"))
}

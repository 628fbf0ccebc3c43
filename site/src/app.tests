import test_tabs { css, open_tab, wait }
import ./helpers { settle }

with test_tabs

test "the page remembers that it was muted" {
  tab = open_tab("/")
  expect tab.attribute("Mute", "aria-pressed") == "false"
  tab.click("Mute")
  tab.reload()
  expect tab.attribute("Mute", "aria-pressed") == "true"
}

test "every screen fits a small phone" {
  set_time_limit(120s)
  tab = open_tab("/")
  tab.resize(320, 640)
  expect not tab.overflows_horizontally(css("html"))
    and not tab.overflows_horizontally(css(".bench"))
  tab.click("Roll the thread")
  wait(2s)
  expect not tab.overflows_horizontally(css("html"))
  settle(tab)
  for _ in 0..6 { tab.click("Pass this needle") }

  expect tab.is_visible("Start a new day") and not tab.overflows_horizontally(css("html"))
}

test "pressing things at random never breaks the page" {
  set_time_limit(180s)
  open_tab("/").run_random_steps(100)
}

test "every tip that a mouse can bring up, the keyboard can too" {
  set_time_limit(120s)
  tab = open_tab("/")
  var tips = Set<Text>()

  // Tab goes from control to control, and the arrows may move within one.
  for _ in 0..22 {
    tab.press("tab")
    for key in ["home"] + List.filled(30, "right") {
      if tab.count(css("[data-tip]:focus")) == 0 { break }
      tab.press(key)
      tips.add(try tab.attribute(css(":focus"), "data-tip"))
    }
  }

  expect tips.size == tab.count(css("[data-tip]"))
}

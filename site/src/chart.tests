import test_tabs { BrowserTab, css, role, wait }
import ./helpers { number, open_game, other_day, rope_of, sail_open, sure_of_sack, text }

with test_tabs

fn heights(tab: BrowserTab, totals: [Int]) -> List<Text> {
  totals.map(total => number(tab, ".bar[data-total='{total}']", "height"))
}

test "one d20 is flat, and eight of its faces fit the first needle" {
  tab = open_game()
  expect text(tab, ".chart h2") == "Sail needle: roll 7 to 14"
  expect text(tab, "#count") == "d20 fits in 8 of 20 rolls" and text(tab, "#chance") == "40%"
  expect text(tab, ".legend li") == "Too short 30% | Through 40% | Too long 30%"
  expect text(tab, ".gridline") == "20% | 10%"
  expect heights(tab, [1, 20, 21]) == ["25.0", "25.0", "0.0"]
}

test "the eye lies under just the bars that fit" {
  tab = open_game()
  expect tab.count(css(".bar.short")) == 6 and tab.count(css(".bar.through")) == 8
  expect number(tab, ".bar.through[data-total='7']", "x") == "20.3"
  expect text(tab, ".axis .eye b") == "7 | 8 | 9 | 10 | 11 | 12 | 13 | 14"
  style = tab.attribute(css(".axis .eye"), "style") else ""
  expect style.contains("left: 20%") and style.contains("width: 26.66")
}

test "a second d20 makes a triangle, and the axis grows to hold it" {
  tab = open_game()
  tab.click("Strand 3, d20")
  expect text(tab, "#count") == "2d20 fits in 76 of 400 rolls"
  expect text(tab, ".legend li") == "Too short 3.8% | Through 19% | Too long 77.3%"
  expect heights(tab, [1, 3, 21, 39]) == ["0.0", "2.5", "25.0", "2.5"]
  expect text(tab, ".tick") == "1 | 5 | 10 | 15 | 20 | 25 | 30 | 35 | 40"
  expect text(tab, "#cost") == "This thread uses 40 of your 100 sides of rope."
  expect text(tab, "#left") == "That leaves 60 for 6 more needles."
}

test "an empty thread has no bars, and says what to do" {
  tab = open_game()
  tab.click("Strand 1, d20")
  expect text(tab, "#count") == "The thread is empty. Pick a die below."
  expect text(tab, "#chance") == "0%" and heights(tab, [1]) == ["0.0"]
}

test "the scale grows for a tall bar, which gives its count in a tip" {
  tab = open_game(day: other_day().after(:trim(0, 7)).after(:split(0, 3)))
  expect text(tab, ".gridline") == "30% | 15%"
  expect heights(tab, [1, 2, 4, 7, 8]) == ["0.0", "27.8", "83.3", "27.8", "0.0"]
  expect tab.attribute(css(".plot g:nth-child(3)"), "data-tip") == "Total 3: 2 of 12"
  tab.click("Strand 2, d4")
  expect text(tab, ".gridline") == "50% | 25%" and heights(tab, [3]) == ["66.7"]
}

test "the finest thread of a day is counted to the last roll" {
  var day = other_day()
  for _ in 0..6 { day.pass() }

  for at in 1..5 { day.make(:toggle(at)) }

  for at in 0..25 {
    if at % 5 != 4 { day.make(:split(at, 4)) }
  }

  tab = open_game(day: day)
  expect text(tab, "#count") == "25d4 fits in 0 of 1,125,899,906,842,624 rolls"
  expect tab.count(css(".bar")) == 100
}

test "a roll is marked in the middle of its own bar" {
  tab = open_game(day: other_day().after(:toggle(1)))
  tab.click("Roll the thread")
  wait(2s)
  total = text(tab, ".rolled").to_float() else panic("no roll is marked")
  style = tab.attribute(css(".rolled"), "style") else ""
  expect style.contains("left: {total * 2.5 - 1.25}%")
}

test "a bar's count can be read with just a keyboard" {
  tab = open_game(day: other_day().after(:toggle(1)))
  tab.press_in("Split", "shift+tab")
  wait(1s)
  expect tab.texts(role(:tooltip)) == ["Total 7: 6 of 400"]
  tab.press("right")
  wait(1s)
  expect tab.texts(role(:tooltip)) == ["Total 8: 7 of 400"]
}

test "a roll's line reaches the eye, and leaves its numbers clear" {
  tab = open_game(day: sure_of_sack())
  tab.click("Roll the thread")
  wait(2s)
  line = tab.bounding_box(css(".rolled"))
  expect line.overlaps(tab.bounding_box(css(".axis .eye")))
  numbers = tab.bounding_boxes(css(".axis .eye b"))
  expect numbers.size == 7 and not numbers.any(box => box.overlaps(line))
}

test "a chance of 0% isn't shown in the color of success" {
  tab = open_game(day: other_day().after(:trim(1, 6)))
  expect text(tab, "#chance:not(.hopeless)") == "40%"
  tab.click("Strand 1, d20")
  expect text(tab, "#chance.hopeless") == "0%"
  tab.click("Strand 2, d6")
  expect text(tab, "#chance.hopeless") == "0%"
}

// The totals that have a bar.
fn drawn(tab: BrowserTab) -> List<Int> {
  List.filled_by(30, at => at + 1).filter(total => heights(tab, [total]) != ["0.0"])
}

test "a splice's bars, counts and preview are of the first total plus what's picked" {
  set_time_limit(120s)
  tab = open_game(day: sail_open())
  expect text(tab, "#count") == "You have 4 so far. Pick one die below." and drawn(tab) == []
  expect text(tab, ".start") == "4" and tab.count(css(".legend.unused")) == 1
  tab.hover("Strand 1, d20")
  expect text(tab, "#chance") == "0%" and text(tab, "#next-chance") == "→ 40%"
  expect (tab.attribute(css("path.preview"), "d") else "").contains("V 100.00 H 13.33 V 75.00")
  tab.click("Strand 1, d20")
  expect text(tab, "#count") == "4 + d20 fits in 8 of 20 rolls"
  expect drawn(tab) == List.filled_by(20, at => at + 5)
  expect text(tab, ".legend li") == "Too short 10% | Through 40% | Too long 50%"
  expect tab.attribute(css("#total-24"), "data-tip") == "Total 24: 1 of 20"
  tab.press_in(css(rope_of(1)), "enter")
  expect text(tab, "#count") == "4 + 2d10 fits in 44 of 100 rolls"
  tab.click("Strand 2, d10")
  expect text(tab, "#count") == "4 + d10 fits in 8 of 10 rolls"
  expect drawn(tab) == List.filled_by(10, at => at + 5)
  expect text(tab, ".axis .eye b") == "7 | 8 | 9 | 10 | 11 | 12 | 13 | 14"
}

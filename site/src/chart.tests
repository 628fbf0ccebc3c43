import test_tabs { BrowserTab, css, open_tab }
import ./helpers { number, text }

with test_tabs

fn heights(tab: BrowserTab, totals: [Int]) -> List<Text> {
  totals.map(total => number(tab, ".bar[data-total='{total}']", "height"))
}

test "one d20 is flat, and eight of its faces fit the first needle" {
  tab = open_tab("/")
  expect text(tab, ".chart h2") == "Sail needle: roll 7 to 14"
  expect text(tab, "#count") == "d20 fits in 8 of 20 rolls" and text(tab, "#chance") == "40%"
  expect text(tab, ".legend li") == "Too short 30% | Through 40% | Too long 30%"
  expect text(tab, ".gridline") == "20% | 10%"
  expect heights(tab, [1, 20, 21]) == ["25.0", "25.0", "0.0"]
}

test "the eye lies under just the bars that fit" {
  tab = open_tab("/")
  expect tab.count(css(".bar.short")) == 6 and tab.count(css(".bar.through")) == 8
  expect number(tab, ".bar.through[data-total='7']", "x") == "20.3"
  expect text(tab, ".axis .eye b") == "7 | 8 | 9 | 10 | 11 | 12 | 13 | 14"
  style = tab.attribute(css(".axis .eye"), "style") else ""
  expect style.contains("left: 20%") and style.contains("width: 26.66")
}

test "a second d20 makes a triangle, and the axis grows to hold it" {
  tab = open_tab("/")
  tab.click("Strand 3, d20")
  expect text(tab, "#count") == "2d20 fits in 76 of 400 rolls"
  expect text(tab, ".legend li") == "Too short 3.8% | Through 19% | Too long 77.3%"
  expect heights(tab, [1, 3, 21, 39]) == ["0.0", "2.5", "25.0", "2.5"]
  expect text(tab, ".tick") == "1 | 5 | 10 | 15 | 20 | 25 | 30 | 35 | 40"
  expect text(tab, "#cost") == "This thread uses 40 of your 100 sides of rope."
  expect text(tab, "#left") == "That leaves 60 for 6 more needles."
}

test "an empty thread has no bars, and says what to do" {
  tab = open_tab("/")
  tab.click("Strand 1, d20")
  expect text(tab, "#count") == "The thread is empty. Pick a die below."
  expect text(tab, "#chance") == "0%" and heights(tab, [1]) == ["0.0"]
}

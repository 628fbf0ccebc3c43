import test_tabs { css, wait }
import ./helpers {
  aim, cut, down_to, first_day, go_on, open_game, other_day, phone, press_rope, roll, roll_face,
  rope_of, strands, text, twist,
}

with test_tabs

test "a split is previewed under the pointer, and then gives the odds that it promised" {
  tab = open_game()
  aim(tab, 1, 8)
  expect text(tab, ".cut") == "d8 + d12" and text(tab, "#next-chance") == "→ 62.5%"
  expect text(tab, "#chance") == "40%"

  // A total of 2 has one roll in 96, and the chart is 20% high.
  outline = tab.attribute(css("path.preview"), "d") else ""
  expect outline.starts_with("M 0 100 V 100.00 H 3.33 V 94.79 H 6.67 V 89.58 H 10.00")
  press_rope(tab, 1, 8)
  expect strands(tab) == "d8 d12 d20 d20 d20 d20" and text(tab, "#splits") == "2 splits left"
  expect text(tab, "#count") == "d12 + d8 fits in 60 of 96 rolls"
}

test "a die under the pointer previews picking it" {
  tab = open_game()
  tab.hover("Strand 2, d20")
  expect text(tab, "#next-chance") == "→ 19%"
  tab.hover("Split")
  expect text(tab, "#next-chance") == ""
}

test "a preview that runs off the chart's right edge is still shaded down to the axis" {
  tab = open_game()
  tab.hover("Strand 2, d20")

  // A total of 30 has 11 rolls in 400, and the chart is 20% high.
  expect (tab.attribute(css("path.preview"), "d") else "").ends_with("V 86.25 H 100.00 V 100")
}

test "a trim loses rope but no split, and Undo brings the rope back" {
  tab = open_game()
  tab.click("Trim")
  aim(tab, 1, 14)
  expect text(tab, ".cut") == "d14, lose 6"
  press_rope(tab, 1, 14)
  expect text(tab, "#cost") == "This thread uses 14 of your 94 sides of rope."
  expect text(tab, "#splits") == "3 splits left"
  tab.click("Undo")
  expect strands(tab) == "d20 d20 d20 d20 d20" and tab.is_disabled("Undo")
}

test "a twist joins two strands, unless they're too thick" {
  tab = open_game()
  press_rope(tab, 1, 5)
  press_rope(tab, 3, 7)
  tab.click("Twist")
  press_rope(tab, 3)
  press_rope(tab, 2)
  expect text(tab, "#hint") == "Those are too thick together. A strand has at most 20 sides."
  press_rope(tab, 1)
  expect strands(tab) == "d12 d15 d13 d20 d20 d20" and tab.count(css(".held")) == 0
}

test "half a twist is dropped by a second press, another tool or Undo" {
  set_time_limit(120s)
  tab = open_game()
  press_rope(tab, 1, 5)
  tab.click("Twist")
  press_rope(tab, 6)
  expect tab.count(css(".held")) == 1
  tab.click(each("Twist strand 6", "Trim", "Undo"))
  expect tab.count(css(".held")) == 0
}

test "a split that can't be made says why" {
  tab = open_game()
  press_rope(tab, 1, 3)
  press_rope(tab, 1)
  expect text(tab, "#hint") == "That's too fine to split. Each strand needs at least 2 sides."
  for strand in 2..=4 { press_rope(tab, strand) }

  expect strands(tab) == "d3 d2 d2 d13 d20 d20 d20 d20"
  expect text(tab, "#hint") == "You're out of splits for this needle. You can still trim or twist."
}

test "the arrow keys move the cut, and Enter makes it" {
  tab = open_game()
  tab.focus("Split strand 2 after 10 of its 20 sides")
  for key in ["left", "left", "left", "right", "enter"] { tab.press(key) }

  expect strands(tab) == "d20 d8 d12 d20 d20 d20"
}

test "the arrow keys stop short of a cut that would leave under 2 sides" {
  tab = open_game()
  tab.focus(css(rope_of(1)))
  for key in List.filled(12, "left") + ["enter"] { tab.press(key) }

  expect strands(tab) == "d2 d18 d20 d20 d20 d20"
}

test "at any width, the rope stays where it is as the hint's words change" {
  set_time_limit(180s)
  tab = open_game(day: other_day().after(:split(0, 2)).after(:split(1, 2)).after(:split(2, 2)))
  for width in [320, 390, 760, 900, 901, 950, 1000, 1050, 1280] {
    tab.resize(width, 1200)
    var tops = List<F64>()
    for tool in ["Twist", "Trim", "Split"] {
      tab.click(tool)
      tops.push(tab.bounding_box(css("#strands")).y)

      // This is too fine to cut, and the hint says so.
      tab.hover(css(rope_of(1)))
      tops.push(tab.bounding_box(css("#strands")).y)
    }

    expect tops.min() == tops.max()
  }
}

test "at any width, Reset rope is beside Undo, and neither adds a row nor crowds out the hint" {
  set_time_limit(180s)
  var day = first_day()
  for _ in 0..6 { day.pass() }

  // These are the toolbar's three heights from before there was a Reset, rounded up.
  (is_touch, heights) = each((false, [74.0, 77.0, 37.0]), (true, [93.0, 96.0, 44.0]))
  tab = open_game(day: day, touch_screen: if is_touch { phone } else { none })
  expect text(tab, "#splits") == "21 splits left"
  for width in [320, 359, 360, 375, 389, 390, 480, 481, 760, 761, 900, 901, 1000, 1001, 1280] {
    tab.resize(width, 1200)
    [undo, reset] = tab.bounding_boxes(css(".take-back button")) else panic("a button is missing")
    expect reset.y == undo.y and reset.x > undo.x and reset.height >= 24.0
    expect not tab.overflows_horizontally(css(".bench header"))
    tallest = if width <= 760 { heights[0] } else if width <= 900 { heights[1] } else { heights[2] }
    expect tab.bounding_box(css(".bench header")).height <= tallest

    // The first hint is the longest.
    expect tab.bounding_box(css("#hint span")).height <= tab.bounding_box(css("#hint")).height
  }
}

test "the hint invites a split only while there's one left" {
  tab = open_game(day: other_day().after(:split(4, 10)).after(:split(3, 10)))
  expect text(tab, "#hint").starts_with("Press a rope to split it there.")
  tab.press_in(css(rope_of(1)), "enter")
  expect text(tab, "#hint")
    == "Press a die to put it in the thread, or take it out. You can still twist or trim."
  tab.click("Trim")
  expect text(tab, "#hint").starts_with("Press a rope to cut off its end.")
}

test "a rope's label offers no cut that it's too fine for" {
  tab = open_game(day: other_day().after(:trim(0, 2)).after(:trim(1, 3)).after(:trim(2, 4)))
  expect [1, 2, 3].map(strand => tab.name_of(css(rope_of(strand)))) == [
    "Strand 1 is too fine to split",
    "Strand 2 is too fine to split",
    "Split strand 3 after 2 of its 4 sides",
  ]
  tab.click("Trim")
  expect [1, 2].map(strand => tab.name_of(css(rope_of(strand))))
    == ["Strand 1 is too fine to trim", "Trim strand 2 to 2 of its 3 sides"]
}

test "the bench shows the first roll's faces, the gap and what a splice would pay" {
  var day = first_day().after(:split(0, 8))
  roll(edit day, [0, 1], [3, 2])
  tab = open_game(day: day)
  expect text(tab, ".faces text") == "3 | 2"
  expect tab.name_of(css(".faces span:last-child")) == "d12, showing 2"
  expect text(tab, "#gap") == "You rolled 5, short by 2. A splice would pay 3 coins."
}

test "the bench says why a splice can't be rolled, and refuses a trim that would end it" {
  var day = down_to(:pearl, [10, 3, 2])
  roll(edit day, [0], [6])
  tab = open_game(day: day, is_muted: true)
  expect text(tab, "#obstacle") == "Pick one strand to splice on, or let it go."
  tab.click("Strand 1, d3")
  expect text(tab, "#obstacle")
    == "A d3 can't reach the eye. Pick a thicker strand, or twist two together."
  expect tab.is_disabled("Roll the splice")
  tab.click("Strand 2, d2")
  tab.press("r")
  expect text(tab, "#obstacle") == "A splice is just one strand, and 2 are picked."
  expect tab.is_disabled("Roll the splice") and text(tab, "#verdict") == ""
  twist(tab, [1, 2])
  expect text(tab, "#count") == "6 + d5 fits in 2 of 5 rolls"
  expect text(tab, "#obstacle") == "" and tab.is_enabled("Roll the splice")
  cut(tab, :trim, 1, 4)
  expect text(tab, "#count") == "6 + d4 fits in 1 of 4 rolls"
  for key in ["right", "enter"] { tab.press(key) }

  expect tab.is_focused("Trim strand 1 to 3 of its 4 sides") and strands(tab) == "d4"
  expect text(tab, "#hint") == "That would leave too little rope to reach this needle."
}

test "the last needle's advice is to keep rope for a splice, until the first roll" {
  set_time_limit(120s)
  tab = open_game(day: down_to(:pearl, [12, 8]), is_muted: true)
  for die in ["Strand 2, d8", "Strand 1, d12", "Strand 1, d12", "Strand 2, d8"] {
    tab.click(die)
    expect text(tab, "#left") == "It's the last needle, but a splice would need spare rope."
  }

  roll_face(tab, 2)
  wait(2s)
  go_on(tab, "Back to the bench")
  expect text(tab, "#left") == "It's the last needle, so there's no need to save any."
}

test "the bench doesn't save rope for a needle that's out of reach" {
  var day = other_day()
  roll(edit day, [0, 1, 2, 3], [1, 1, 1, 1])
  for _ in 0..3 { day.pass() }

  day.make(:trim(0, 9))
  day.make(:split(0, 2))
  day.make(:toggle(1))
  tab = open_game(day: day)
  expect text(tab, ".slot small")
    .ends_with("On offer | Out of reach | Lost if you roll | Out of reach")
  expect text(tab, "#left") == "That leaves 2 for 1 more needle."
  go_on(tab, "Pass this needle")
  expect text(tab, "#left") == "It's the last needle, but a splice would need spare rope."
}

import test_tabs { css, wait }
import ./helpers {
  day_threading, down_to, first_day, go_on, open_game, roll, roll_face, roll_faces, strands,
  sure_of_sack, text,
}
import ./needles { Kind }
import ./tools { Tool }

with test_tabs

test "the giant aims a long thread above the eye, and worries about it" {
  tab = open_game()
  expect tab.attribute(css(".reaching"), "transform") == "translate(-140 0)"
  tab.click("Strand 2, d20")
  expect tab.attribute(css(".reaching"), "transform") == "translate(-140 -45)"
  expect text(tab, "#remark") == "“That runs long. It wants less rope in it.”"
}

test "he celebrates only once the dice have landed" {
  tab = open_game(day: sure_of_sack())
  tab.click("Roll the thread")
  expect text(tab, "#remark") == "“Nobody breathe…”" and tab.count(css(".sparkle")) == 0
  wait(2s)
  expect text(tab, "#remark") == "“Ha! That's the miller's flour sack mended.”"
  expect tab.count(css(".sparkle")) == 1
}

test "he has hope after a short roll, and knots the splice onto it" {
  set_time_limit(120s)
  tab = open_game(day: first_day(), is_muted: true)
  roll_face(tab, 4)
  wait(2s)
  expect text(tab, "#remark") == "“Short! But a splice might save it yet.”"
  go_on(tab, "Back to the bench")
  expect tab.count(css(".scene .knot")) == 0
  tab.click("Strand 1, d20")

  // The average total is 14.5, which is 4 above the middle of the eye.
  expect tab.attribute(css(".reaching"), "transform") == "translate(-140 -20)"
  expect tab.count(css(".scene .knot")) == 1
  roll_face(tab, 6)
  wait(2s)
  expect text(tab, "#remark") == "“The knot holds! That's the trawler's mainsail mended.”"
  expect tab.count(css(".scene .knot")) == 1 and tab.count(css(".sparkle")) == 1
  go_on(tab, "Next needle")
  tab.click("Strand 1, d20")
  expect tab.count(css(".scene .knot")) == 0
}

test "his first advice is to choose Split, unless that's in hand" {
  tab = open_game()
  tab.click(each("Trim", "Twist"))
  expect text(tab, "#remark")
    == "“Only ship's rope to sew with! Choose Split, then press the red rope, and watch my odds.”"
  tab.click("Split")
  expect text(tab, "#remark")
    == "“Only ship's rope to sew with! Press the red rope to split it, and watch my odds.”"
}

test "with any tool in hand, doing as he first says splits the rope and raises the chance" {
  tab = open_game()
  tab.click(Tool.all[each(0..Tool.all.size)].label)
  advice = text(tab, "#remark")
  for tool in Tool.all {
    if advice.contains("Choose {tool.label}") { tab.click(tool.label) }
  }

  expect advice.lower_ascii().contains("press the red rope")
  tab.press_in(css(".picked .rope"), "enter")
  expect strands(tab) == "d10 d10 d20 d20 d20 d20" and text(tab, "#chance") == "64%"
}

test "at any width, his longest advice isn't cut off" {
  set_time_limit(120s)
  tab = open_game()
  tab.click("Trim")
  for width in [320, 339, 340, 390, 760, 761, 820, 899, 900, 1280] {
    tab.resize(width, 1200)
    expect tab.bounding_box(css("#remark span")).height <= tab.bounding_box(css("#remark")).height
  }
}

const parting_words: List<(List<Kind>, Int, Str)> = [
  ([:sail, :darning], 19, "Mother always said I should have been a lighthouse."),
  ([:silk], 21, "That buys supper. There's more rope on the morning tide."),
  ([:sail, :sack, :pearl], 40, "That buys supper. There's more rope on the morning tide."),
  ([:darning, :silk, :pearl], 60, "Not bad for a man with thumbs like barrels!"),
  (Kind.all, 100, "Not bad for a man with thumbs like barrels!"),
]

test "what he says of the takings goes by their coins" {
  set_time_limit(120s)
  (threaded, coins, words) = parting_words[each(0..parting_words.size)]
  tab = open_game(day: day_threading(threaded))
  expect text(tab, "#purse") == "{coins}" and text(tab, "#remark") == "“{words}”"
}

test "he suggests another die for a short thread only if he has one" {
  (day, words) = each(
    (down_to(:pearl, [12]), "That falls short, and it's all I have."),
    (down_to(:pearl, [12, 8]), "That falls short. Another die, perhaps?"),
  )
  tab = open_game(day: day)
  expect text(tab, "#chance") == "16.7%" and text(tab, "#remark") == "“{words}”"
}

test "he's sure of a thread that can't miss" {
  tab = open_game(day: sure_of_sack())
  expect text(tab, "#chance") == "100%" and text(tab, "#remark") == "“Even I can't miss with that.”"
}

test "he's sure of a splice only if it can't miss" {
  (sides, chance, words) = each(
    (8, "100%", "Even I can't miss with that splice."),
    (9, "88.9%", "Now that's a fine splice."),
  )
  var day = first_day()
  roll(edit day, [0], [6])
  tab = open_game(day: day.after(:trim(0, sides)).after(:toggle(0)))
  expect text(tab, "#chance") == chance and text(tab, "#remark") == "“{words}”"
}

test "after a miss, he mourns a good thread, and otherwise blames his thumbs" {
  set_time_limit(120s)
  split = first_day().after(:split(0, 8))
  (day, chance, words) = each(
    (split.after(:trim(1, 8)), "71.9%", "And it was such a good thread, too."),
    (split, "62.5%", "Blast these thumbs. So much for the trawler's mainsail."),
  )
  tab = open_game(day: day, is_muted: true)
  expect text(tab, "#chance") == chance
  roll_faces(tab, [8, 8])
  wait(2s)
  expect text(tab, ".face text") == "8 | 8" and text(tab, "#remark") == "“{words}”"
}

test "the sky goes from dawn to dusk as the needles go by" {
  tab = open_game()
  for sky in ["dawn", "noon", "noon", "noon", "noon", "evening", "evening"] {
    expect tab.attribute(css(".sky"), "class") == "sky {sky}"
    go_on(tab, "Pass this needle")
  }

  expect tab.attribute(css(".sky"), "class") == "sky dusk" and tab.count(css(".summary")) == 1
}

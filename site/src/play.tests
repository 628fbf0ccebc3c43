import test_tabs
import ./helpers { go_on, open_game, strands, text }

with test_tabs

test "a pass keeps the rope, brings more splits and can be undone" {
  tab = open_game()
  go_on(tab, "Pass this needle")
  expect text(tab, ".chart h2") == "Sack needle: roll 6 to 12"
  expect strands(tab) == "d20 d20 d20 d20 d20" and text(tab, "#splits") == "6 splits left"
  tab.click("Undo")
  expect text(tab, ".chart h2") == "Sail needle: roll 7 to 14"
    and text(tab, "#splits") == "3 splits left"
}

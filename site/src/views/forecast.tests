import test_tabs { css }
import ../playing { label, open_page, pull, text, tie }

with test_tabs

test "the forecast follows the notes, even false ones, and never the secret" {
  set_time_limit(120s)
  tab = open_page("/")
  pull(tab, "Sun, Moon")
  expect tab.count(css(".unknown")) == 7 and tab.count(css(".strand")) == 0
  tie(tab, "Sun", "1 to 2, 5 to 4, 7 to 7")
  tie(tab, "Moon", "2 to 3, 4 to 1")
  expect label(tab, "#expected")
    == "Expected: Grief, unknown, Rage, unknown, unknown, unknown, unknown"
  expect text(tab, "#matches") == "1 of 7 in the right place"
  expect tab.attribute(css(".match"), "x") == "81"
  expect tab.count(css(".strand")) == 5
  expect tab.attribute(css(".strand.mask-love"), "d") == "M260 52C260 90 260 90 260 128"
}

test "the line of sight ends at the peg that a peek would ask about" {
  tab = open_page("/")
  pull(tab, "Sun, Moon")
  expect tab.attribute(css(".asking"), "x") == "100"
  tie(tab, "Moon", "7 to 3")
  expect tab.attribute(css(".asking"), "x") == "260"
}

test "working backward shows the row that each rope would finish from" {
  tab = open_page("/")
  tab.click("Work backward")
  tie(tab, "Star", "1 to 2, 2 to 3, 3 to 1")
  expect label(tab, "#before-star")
    == "Before Star: Fright, Rage, Love, unknown, unknown, unknown, unknown"
}

test "on a phone, the ropes can be pulled from beside the forecast" {
  tab = open_page("/")
  tab.resize(390, 800)
  for button in ["Try Moon", "Try Sun", "Undo", "Try Star"] { tab.click(button) }
  expect label(tab, "#pulls") == "Pulled: Moon, Star"
}

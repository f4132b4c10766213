import test_tabs { css, wait }
import ../playing { label, open_page, peek_after, pull, text, tie }

with test_tabs

test "peeks are listed newest first, and checked against the notes" {
  tab = open_page("/")
  peek_after(tab, "Moon")
  peek_after(tab, "Star, Moon")
  expect text(tab, ".journey") == "6 → 3 | 7 → 3"
  expect text(tab, ".standing") == "later | clue"
  tie(tab, "Moon", "7 to 3")
  expect text(tab, ".standing") == "clue | noted"
  tie(tab, "Star", "5 to 7")
  expect text(tab, ".standing") == "clash | noted"
}

test "pressing a peek chains all of its pulls on, or none if they wouldn't fit" {
  tab = open_page("/")
  peek_after(tab, "Star, Sun, Moon")
  pull(tab, "Moon, Moon")
  tab.double_click(css(".peeks button"))
  expect label(tab, "#pulls") == "Pulled: Moon, Moon, Star, Sun, Moon, Star, Sun, Moon"
  tab.double_click("Take back a pull")
  expect tab.is_disabled(css(".peeks button"))
}

test "the keyboard can read why a peek clashes, even when its pulls can't be chained on" {
  set_time_limit(120s)
  tab = open_page("/")
  peek_after(tab, "Sun")
  tie(tab, "Sun", "2 to 3")
  pull(tab, "Sun, Sun, Sun, Sun, Moon, Moon, Moon, Moon")
  tab.press_in("Work backward", "tab")
  wait(1s)
  expect text(tab, "[role=tooltip]") == "One of your threads must be wrong."
  tab.press("enter")
  expect label(tab, "#pulls") == "Pulled: Sun, Sun, Sun, Sun, Moon, Moon, Moon, Moon"
}

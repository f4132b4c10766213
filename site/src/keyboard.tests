import test_tabs { css }
import ./playing { label, open_page, peek_after, pull, raise_anyway, text }

with test_tabs

test "the keys pull, take back and peek" {
  tab = open_page("/")
  for key in ["2", "2", "x", "3", "1", "1", "backspace", "2", "p", "p"] { tab.press(key) }
  expect text(tab, ".journey") == "4 → 3" and text(tab, "#purse") == "15 coins"
}

test "the desk says when no more pulls can be made, and a key then adds none" {
  tab = open_page("/")
  eight = List.filled(8, "Sun").join(", ")
  pull(tab, eight)
  expect text(tab, "#news") == "8 pulls is the most that you can make. Peek, or take some back."
  tab.press("2")
  expect label(tab, "#pulls") == "Pulled: {eight}"
}

test "the help lists the act's roses, and the keys rest while it's open" {
  tab = open_page("/?act=matinee&night=1")
  tab.click("How to play")
  expect text(tab, "dialog ul li")
    == "Set the row | Use 13 peeks or fewer | Finish in 4 pulls, unprompted"
  tab.press("1")
  tab.click("To the stage")
  tab.press("2")
  expect label(tab, "#pulls") == "Pulled: Moon"
}

test "the keys still work when the focused button has just been disabled" {
  tab = open_page("/")
  peek_after(tab, "Sun")
  tab.press("3")
  expect label(tab, "#pulls") == "Pulled: Star"
}

// More presses of Tab than the page has controls.
const most_stops = 80

test "Tab reaches everything that has a tooltip, at each point in a night" {
  set_time_limit(120s)
  tab = open_page("/")
  progress = each(0..=3)
  if progress >= 1 { peek_after(tab, "Sun, Moon") }
  if progress >= 2 { pull(tab, "Sun, Sun, Sun, Sun, Moon, Moon, Moon") }
  if progress >= 3 { raise_anyway(tab) }

  var reached = Set<Text>()
  tab.focus(css("[aria-selected=true]"))
  for _ in 0..most_stops {
    tab.press("tab")
    if tab.count(css("[data-tip]:focus")) == 1 { reached.add(label(tab, ":focus")) }
  }

  expect reached.size == tab.count(css("[data-tip]"))
}

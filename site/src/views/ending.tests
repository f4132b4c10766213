import test_tabs { css, wait }
import ../playing {
  finish_with, gala_77, gala_77_answer, label, open_page, pull, text, tie, tie_gala_77,
  tie_true_threads, wait_for_ending, wait_out_last_tap,
}
import ../saves { fetch_save, load_save }
import ../touching { count_in_view, middle, open_phone, scrolled, tap_at }

with test_tabs

const requested = "On stage: Love, Fright, Rage, Joy, Mischief, Grief, Slumber"

test "the right row is a triumph, and sure notes need no second thought" {
  set_time_limit(120s)
  tab = open_page("/")
  tie_true_threads(tab)
  pull(tab, "Moon, Sun, Star")
  expect text(tab, "#matches") == "7 of 7 in the right place"
  expect text(tab, "#news") == "By your notes, this is the row. Raise the curtain!"
  tab.click("Raise the curtain")
  expect text(tab, "#verdict") == "Bravo!" and tab.count(css("#ovation")) == 1
  expect text(tab, "#recap") == "You set the row with Moon, Sun, Star, after 0 peeks."
  expect label(tab, "#on-stage") == requested
}

test "a wrong row ends the night, and the ropes are revealed" {
  tab = open_page("/")
  tie(tab, "Sun", "1 to 3, 2 to 2")
  finish_with(tab, "Moon, Sun")
  expect text(tab, "#verdict") == "A polite cough." and tab.count(css("#ovation")) == 0
  expect text(tab, "#recap") == "You had 3 of 7 masks in place. The row needed Moon, Sun, Star."
  expect label(tab, "#on-stage") == "On stage: Love, Joy, Rage, Fright, Mischief, Slumber, Grief"
  expect text(tab, ".mark") == "✓ | ✗ | ✓ | ✗ | ✓ | ✗ | ✗"
  expect label(tab, ".rope-sun .loom svg")
    == "Sun: 1 to 3, 2 to 7, 3 to 1, 4 to 4, 5 to 5, 6 to 6, 7 to 2"
  expect tab.attribute(css(".mistaken"), "d") == "M60 0C60 36 60 36 60 72"
}

test "someone who isn't sure can leave the curtain down" {
  tab = open_page("/")
  pull(tab, "Moon, Sun, Star")
  tab.click("Raise the curtain")
  tab.click("Not yet")
  expect tab.count(css("#verdict")) == 0
  expect label(tab, "#pulls") == "Pulled: Moon, Sun, Star"
}

test "the question counts the masks that the notes have in place, and a yes can still win" {
  set_time_limit(120s)
  tab = open_page("/")
  tie(tab, "Moon", "1 to 1, 2 to 5")
  tie(tab, "Sun", "1 to 3, 5 to 5")
  tie(tab, "Star", "3 to 3, 5 to 5")
  pull(tab, "Moon, Sun, Star")
  tab.click("Raise the curtain")
  expect tab.is_visible(
    "By your notes, 2 of 7 masks are in place. Right or wrong, this ends the night."
  )
  tab.click("Raise it anyway")
  expect text(tab, "#roses, #verdict") == "3 roses | Bravo!"
}

test "afterward the ropes work in plain sight, but can't change the verdict" {
  tab = open_page("/")
  finish_with(tab, "Moon, Sun")
  pull(tab, "Star")
  expect label(tab, "#on-stage") == requested
  expect text(tab, "#verdict") == "A polite cough."
}

test "the answer plays from the opening row, and stops if the next night begins" {
  tab = open_page("/")
  opening = label(tab, "#on-stage")
  finish_with(tab, "Sun")
  tab.click("Watch the answer")
  expect label(tab, "#on-stage") == opening
  wait(5s)
  expect label(tab, "#on-stage") == requested
  tab.click("Watch the answer")
  tab.click("Next night")
  wait(5s)
  expect label(tab, "#on-stage") == opening
}

test "on a small phone, the curtain rises in view, and a second tap doesn't lose the ending" {
  set_time_limit(5m)
  (width, height) = each((375, 667), (360, 640), (390, 664))
  tab = open_phone("{gala_77}&beat=16", width, height)
  tie_gala_77(tab)
  noted = fetch_save(tab)
  for gap in [450ms, 650ms, 800ms] {
    load_save(tab, noted)
    tab.scroll_by(css("h1"), 0, -5000)
    pull(tab, gala_77_answer)
    expect scrolled(tab) == 0.0
    spot = middle(tab.bounding_box("Raise the curtain"))
    tap_at(tab, spot)
    wait(gap)
    tap_at(tab, spot)
    expect text(tab, "#night") == "Night 77" and count_in_view(tab, css(".hanger"), height) == 7
    wait_for_ending()
    expect text(tab, "#verdict, #rivalry") == "Bravo! | You beat your friend by 16 peeks."
    expect count_in_view(tab, css("#verdict"), height) == 1
    expect label(tab, "#laurel svg") == "Laurel won:"
  }
}

test "in any window, the stage stays in view as the curtain rises, and then the verdict is in view" {
  set_time_limit(5m)
  (width, height) = each((320, 568), (390, 800), (667, 375), (850, 400), (768, 1024), (1366, 470))
  tab = open_phone("/", width, height)

  // The prompter speaks in the first. The last is lost, and is practice.
  for (address, pulls) in [("/", "Moon, Sun, Star"), (gala_77, gala_77_answer), (gala_77, "Sun")] {
    tab.visit(address)
    pull(tab, pulls)

    // This shows as much of the stage as it can, and just enough of the desk.
    button = tab.bounding_box("Raise the curtain")
    covered = if address == "/" { tab.bounding_box(css("aside")).height } else { 0.0 }
    tab.scroll_by(css("html"), 0, button.y + button.height + covered - F64(height))
    before = tab.bounding_box(css(".stage")).y
    tap_at(tab, middle(tab.bounding_box("Raise the curtain")))
    wait_out_last_tap()
    tap_at(tab, middle(tab.bounding_box("Raise it anyway")))
    for _ in 0..7 {
      wait(200ms)

      // A first laurel can make the top of the page taller.
      expect tab.bounding_box(css(".stage")).y >= before - 1.0
      expect count_in_view(tab, css(".hanger"), height) == 7
    }

    wait(600ms)
    expect count_in_view(tab, css("#verdict"), height) == 1
    tab.tap("Start over")
  }
}

test "no button of the ending takes a tap before it shows, and each does then" {
  set_time_limit(5m)
  button =
    each("Watch the answer", "Challenge a friend", "Next night", "On to the Matinee", "Start over")
  tab = open_phone("/", 390, 1000)
  pull(tab, "Moon, Sun, Star")
  tab.click("Raise the curtain")
  tab.press_in("Raise it anyway", "enter")
  spot = middle(tab.bounding_box(button))
  ending = tab.screen()
  for _ in 0..2 {
    wait(600ms)
    tap_at(tab, spot)
    expect tab.screen() == ending
  }

  wait(1.5s)
  tap_at(tab, spot)
  expect tab.screen() != ending
}

test "the ending's buttons wait as long with reduced motion, and after a reload" {
  set_time_limit(120s)
  tab = open_phone("/", 390, 1000)
  tab.set_reduced_motion(true)
  pull(tab, "Moon, Sun, Star")
  tab.click("Raise the curtain")
  tab.press_in("Raise it anyway", "enter")
  if each(false, true) {
    wait_for_ending()
    tab.reload()
  }

  for (gap, night) in [(800ms, "Night 1"), (1.5s, "Night 2")] {
    wait(gap)
    tap_at(tab, middle(tab.bounding_box("Next night")))
    expect text(tab, "#night") == night
  }
}

test "a player who scrolls on while the curtain rises isn't pulled back to the verdict" {
  set_time_limit(120s)
  tab = open_phone("/", 375, 667)
  pull(tab, "Sun")
  tab.click("Raise the curtain")
  tab.press_in("Raise it anyway", "enter")
  expect tab.is_focused(css(".ending"))
  tab.scroll_by(css(".stage"), 0, 700)
  wait(3s)
  expect count_in_view(tab, css("#verdict"), 667) == 0
}

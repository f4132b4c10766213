// Three roses in few enough peeks also win a laurel.
import test_tabs { BrowserTab, css, role }
import ./playing {
  finish_with, gala_77, gala_77_answer, label, open_page, peek_times, text, wait_for_ending,
}
import ./saves { fetch_save, load_save, open_first_save }

with test_tabs

// What a screen reader hears of the ending's laurel.
fn laurel(tab: BrowserTab) -> Text {
  if tab.count(css("#laurel")) == 0 { return "" }
  "{label(tab, "#laurel svg")} {text(tab, "#laurel")}"
}

fn target(tab: BrowserTab) -> Text {
  tab.click(role(:button, "How to play"))
  found = text(tab, "#target")
  tab.click("To the stage")
  found
}

test "the Gala's laurel takes three roses and at most 15 peeks" {
  set_time_limit(120s)
  (peeks, is_prompted, top, outcome) = each(
    (15, false, "3 roses | 1 laurel", "won"),
    (16, false, "3 roses", "missed"),
    (15, true, "2 roses", "missed"),
  )
  tab = open_page(gala_77)
  expect target(tab) == "Win three roses in 15 peeks or fewer."
  peek_times(tab, peeks)
  if is_prompted { tab.click("Wake the prompter") }
  finish_with(tab, gala_77_answer)
  for _ in 0..2 {
    expect text(tab, "#roses, #laurels") == top and tab.count(css(".ending li")) == 4
    expect laurel(tab) == "Laurel {outcome}: Win three roses in 15 peeks or fewer"
    tab.reload()
  }
}

test "the Matinee's and the Premiere's take at most 8" {
  set_time_limit(120s)
  (link, answer) = each(
    ("matinee&night=77", "Sun, Sun, Star, Moon"),
    ("premiere&night=1", "Sun, Moon, Star, Star, Moon"),
  )
  (peeks, top, outcome) = each((8, "3 roses | 1 laurel", "won"), (9, "3 roses", "missed"))
  tab = open_page("/?act={link}")
  expect target(tab) == "Win three roses in 8 peeks or fewer."
  peek_times(tab, peeks)
  finish_with(tab, answer)
  expect text(tab, "#roses, #laurels") == top
  expect laurel(tab) == "Laurel {outcome}: Win three roses in 8 peeks or fewer"
}

test "the Rehearsal has no laurel, and the top counts those of every act" {
  tab = open_page("/")
  expect target(tab) == ""
  finish_with(tab, "Moon, Sun, Star")
  expect text(tab, "#roses, #laurels") == "3 roses" and laurel(tab) == ""
  tab.click("On to the Matinee")
  finish_with(tab, "Moon, Sun, Star, Moon")
  tab.visit(gala_77)
  finish_with(tab, gala_77_answer)
  tab.click(role(:tab, "I Rehearsal"))
  expect text(tab, "#roses, #laurels") == "9 roses | 2 laurels" and laurel(tab) == ""
}

test "a lost night misses its laurel, and practice neither offers one nor takes one away" {
  (first_playing, outcome, top) =
    each(("Sun", "missed", "0 roses"), (gala_77_answer, "won", "3 roses | 1 laurel"))
  tab = open_page(gala_77)
  finish_with(tab, first_playing)
  expect laurel(tab) == "Laurel {outcome}: Win three roses in 15 peeks or fewer"
  tab.click("Next night")
  tab.visit(gala_77)
  expect target(tab) == ""
  finish_with(tab, each("Sun", gala_77_answer))
  expect text(tab, "#roses, #laurels") == top and laurel(tab) == "" and target(tab) == ""
}

test "a night that an old save has spent shows no laurel, even on stage" {
  (pulls, top) = each(("Sun", "0 roses"), (gala_77_answer, "3 roses"))
  tab = open_page(gala_77)
  finish_with(tab, pulls)

  // Before records were kept, a save had just the fields that come before them.
  saved = fetch_save(tab)
  load_save(tab, saved.cut_text(`,"records":`).0 + "}")
  expect text(tab, "#night, #roses, #laurels") == "Night 77 | {top}"
  expect tab.count(css(".ending li")) == 3 and laurel(tab) == "" and target(tab) == ""
  wait_for_ending()
  tab.click("Next night")
  expect target(tab) == "Win three roses in 15 peeks or fewer."
}

test "an old save's unfinished night can still win one" {
  tab = open_first_save()
  tab.click("Take back a pull")
  finish_with(tab, "Sun, Sun, Star, Moon")
  expect text(tab, "#roses, #laurels") == "6 roses | 1 laurel"
}

// A link can carry a friend's score to beat.
import test_tabs { BrowserTab, role, wait }
import ./playing {
  finish_with, gala_77, gala_77_answer, label, open_page, peek_after, peek_times, pull, text, tie,
  wait_for_ending,
}
import ./saves { first_save, store_save }

with test_tabs

// The query of the link that “Challenge a friend” copies.
fn challenge(tab: BrowserTab) -> Text {
  tab.click("Challenge a friend")
  (tab.copied() else "").cut('?').1 else panic("no link was copied")
}

test "a link carries the first playing's record, if there is one" {
  set_time_limit(120s)
  (peeks, first_playing, score) =
    each((16, gala_77_answer, "&beat=16"), (0, gala_77_answer, "&beat=0"), (2, "Sun", ""))
  tab = open_page("{gala_77}&beat=5")
  peek_times(tab, peeks)
  finish_with(tab, first_playing)
  expect challenge(tab) == "act=gala&night=77{score}"
  tab.click("Next night")
  tab.visit(gala_77)
  peek_times(tab, 1)
  finish_with(tab, gala_77_answer)
  expect challenge(tab) == "act=gala&night=77{score}"
}

test "a score stays with its night until that's replaced" {
  tab = open_page("{gala_77}&beat=3")
  expect text(tab, "#night, #to-beat, #purse") == "Night 77 | To beat: 3 peeks | 20 coins"
  tab.reload()
  expect text(tab, "#to-beat") == "To beat: 3 peeks"
  tab.click(role(:tab, "II Matinee"))
  expect text(tab, "#to-beat") == ""
  tab.click(role(:tab, "IV Gala"))
  finish_with(tab, "Sun")
  expect text(tab, "#to-beat") == "To beat: 3 peeks"
  if each(true, false) { tab.click("Next night") } else { tab.visit("/?act=gala&night=78") }
  expect text(tab, "#night, #to-beat") == "Night 78"
  tab.visit(gala_77)
  finish_with(tab, "Sun")
  expect text(tab, "#night, #to-beat, #rivalry") == "Night 77 · practice"
}

test "the ending compares the score with the night's record, in practice too" {
  set_time_limit(120s)
  (peeks, pulls, top, verdict) = each(
    (1, gala_77_answer, "3 roses | 1 laurel", "You beat your friend by 2 peeks."),
    (3, gala_77_answer, "3 roses | 1 laurel", "You tied with your friend."),
    (4, gala_77_answer, "3 roses | 1 laurel", "Your friend beat you by 1 peek."),
    (1, "Sun", "0 roses", "Your friend set the row in 3 peeks."),
  )
  tab = open_page("{gala_77}&beat=3")
  peek_times(tab, peeks)
  finish_with(tab, pulls)
  expect text(tab, "#roses, #laurels, #rivalry") == "{top} | {verdict}"
  tab.click("Next night")
  tab.visit("{gala_77}&beat=3")
  finish_with(tab, gala_77_answer)
  expect text(tab, "#roses, #laurels, #rivalry") == "{top} | {verdict}"
}

test "a score is ignored unless it's from 0 to the purse, and the night still opens" {
  (act, score, shown) = each(
    ("gala", "0", " | To beat: 0 peeks"),
    ("gala", "1", " | To beat: 1 peek"),
    ("gala", "20", " | To beat: 20 peeks"),
    ("matinee", "16", " | To beat: 16 peeks"),
    ("matinee", "17", ""),
    ("gala", "21", ""),
    ("gala", "-1", ""),
    ("gala", "x", ""),
    ("gala", "", ""),
    ("gala", "2.5", ""),
    ("gala", "18446744073709551619", ""),
  )
  tab = open_page("/?act={act}&night=77&beat={score}")
  expect text(tab, "#night, #to-beat, .toast") == "Night 77{shown}"
}

test "a link to the current night changes its score if it carries one, and nothing else" {
  tab = open_page("{gala_77}&beat=3")
  peek_after(tab, "Sun")
  tie(tab, "Sun", "5 to 7")
  pull(tab, "Moon")
  (score, peeks) = each(("&beat=9", 9), ("", 3), ("&beat=21", 3))
  tab.visit("{gala_77}{score}")
  expect text(tab, "#to-beat, #purse, dialog") == "To beat: {peeks} peeks | 19 coins"
  expect label(tab, "#pulls") == "Pulled: Moon"
  expect label(tab, ".rope-sun .loom svg") == "Sun: 5 to 7"
}

test "“Keep mine” drops the link's score, and “Play it” drops the old night's" {
  tab = open_page("{gala_77}&beat=3")
  pull(tab, "Sun")
  tab.visit("/?act=gala&night=78&beat=9")
  (answer, outcome) =
    each(("Keep mine", "Night 77 | To beat: 3 peeks"), ("Play it", "Night 78 | To beat: 9 peeks"))
  tab.click(answer)
  expect text(tab, "#night, #to-beat") == outcome
}

test "a score that arrives in another tab doesn't cost this one its next move" {
  (tab, other) = (open_page(gala_77), open_page("/"))
  pull(tab, "Sun")
  tab.click("Raise the curtain")
  other.visit("{gala_77}&beat=3")
  wait(1s)
  tab.click("Raise it anyway")
  expect text(tab, "#rivalry") == "Your friend set the row in 3 peeks."
}

test "the first version's save has no records, and its unfinished night takes a score" {
  tab = open_page("/")
  store_save(tab, first_save)
  tab.visit("/?act=rehearsal&night=1&beat=2")
  wait_for_ending()
  expect challenge(tab) == "act=rehearsal&night=1"
  expect text(tab, "#rivalry") == "Your friend set the row in 2 peeks."
  tab.visit("/?act=matinee&night=77&beat=5")
  expect text(tab, "#night, #to-beat, #purse, dialog") == "Night 77 | To beat: 5 peeks | 15 coins"
  expect label(tab, "#pulls") == "Pulled: Star"
  expect label(tab, ".rope-sun .loom svg") == "Sun: 1 to 1"
  tab.click("Take back a pull")
  finish_with(tab, "Sun, Sun, Star, Moon")
  expect text(tab, "#roses, #laurels, #rivalry")
    == "6 roses | 1 laurel | You beat your friend by 4 peeks."
}

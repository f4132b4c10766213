// “Start over” puts the night back as it was dealt, and gives no second first playing.
import test_tabs { BrowserTab, css, role, wait }
import ./playing {
  finish_with, gala_77, gala_77_answer, label, open_page, peek_after, pull, text, tie,
}
import ./saves { fetch_save, open_first_save, save_unheard }

with test_tabs

const opening_row = "On stage: Rage, Mischief, Joy, Fright, Grief, Slumber, Love"
const plain_question = "You'd lose this night's pulls, peeks and threads."

const warning =
  "{plain_question} You've paid for a peek, so it would become practice, and win no roses."

fn start_over(tab: BrowserTab) {
  tab.click("Start over")
  tab.click("Yes, start over")
}

fn threads(tab: BrowserTab) -> Text {
  ["sun", "moon", "star"].map(rope => label(tab, ".rope-{rope} .loom svg")).join(" | ")
}

fn expect_as_dealt(tab: BrowserTab) {
  expect tab.is_visible(css("#on-stage")) and label(tab, "#on-stage") == opening_row
  expect label(tab, "#pulls") == "Pulled: nothing" and text(tab, ".journey") == ""
  expect threads(tab) == "Sun: no threads | Moon: no threads | Star: no threads"
  expect tab.is_disabled("Start over") and tab.count(css("dialog")) == 0
}

fn open_tangle() -> BrowserTab {
  tab = open_page("/")
  expect tab.is_disabled("Start over")
  tie(tab, "Sun", "1 to 3")
  tie(tab, "Moon", "2 to 5")
  pull(tab, "Sun, Star")
  tab.click("Hush")
  tab
}

fn open_practice() -> BrowserTab {
  tab = open_page(gala_77)
  finish_with(tab, "Sun")
  tab.click("Next night")
  tab.click(role(:button, "Playbill"))
  tab.click("Night 77, 0 roses")
  tab
}

test "before any peek, a yes gives the night as it was dealt, still to be won" {
  set_time_limit(120s)
  tab = open_tangle()
  tab.click("Start over")
  expect tab.is_visible("Start night 1 over?") and tab.is_visible(plain_question)
  tab.click("Yes, start over")
  for _ in 0..2 {
    expect_as_dealt(tab)
    expect text(tab, "#night, #purse, aside button") == "Night 1 | 16 coins | Hush"
    tab.reload()
  }

  finish_with(tab, "Moon, Sun, Star")
  expect text(tab, "#roses, #verdict") == "3 roses | Bravo!"
}

test "“Keep mine” and Escape change nothing" {
  set_time_limit(120s)
  tab = open_tangle()
  saved = fetch_save(tab)
  tab.click("Start over")
  if each(true, false) { tab.click("Keep mine") } else { tab.press("escape") }
  expect tab.count(css("dialog")) == 0 and fetch_save(tab) == saved
  expect threads(tab) == "Sun: 1 to 3 | Moon: 2 to 5 | Star: no threads"
  expect label(tab, "#pulls") == "Pulled: Sun, Star"
  expect text(tab, "#prompt") == "The prompter is dozing."
}

test "a thread begins a night, and the prompter doesn't" {
  set_time_limit(120s)
  tab = open_page("/")
  tab.click("Hush")
  expect tab.is_disabled("Start over")
  tab.press_in("Start over", "enter")
  expect text(tab, "#prompt") == "The prompter is dozing." and tab.count(css("dialog")) == 0
  tie(tab, "Sun", "1 to 3")
  start_over(tab)
  expect_as_dealt(tab)
}

test "before any peek, it gives back the rose that waking the prompter would have cost" {
  set_time_limit(120s)
  tab = open_page(gala_77)
  tab.click("Wake the prompter")
  pull(tab, "Sun")
  start_over(tab)
  expect text(tab, "#prompt")
    == "Stuck? The prompter can talk you through it, but it will cost you a rose."
  finish_with(tab, gala_77_answer)
  expect text(tab, "#roses, #laurels") == "3 roses | 1 laurel"
}

test "practice gets its coins back and the prompter sleeps, and a peek is sold again" {
  set_time_limit(120s)
  tab = open_practice()
  peek_after(tab, "Sun")
  expect label(tab, "#tear") == "Through the tear: Grief"
  peek_after(tab, "Moon")
  tab.click("Wake the prompter")
  tab.click("Start over")
  expect tab.is_visible("Start night 77 over?") and tab.is_visible(plain_question)
  tab.click("Yes, start over")
  expect_as_dealt(tab)
  expect text(tab, "#purse, #prompt") == "20 coins | Stuck? The prompter can talk you through it."
  peek_after(tab, "Sun")
  expect label(tab, "#tear") == "Through the tear: Grief" and text(tab, "#purse") == "19 coins"
}

test "a first playing that's started over after a peek wins nothing, and the question warns of it" {
  set_time_limit(120s)
  tab = open_page(gala_77)
  peek_after(tab, "Sun")
  tab.click("Start over")
  expect tab.is_visible(warning)
  (answer, outcome, listing) = each(
    ("Yes, start over", "Night 77 · practice | 0 roses | 20 coins", "Night 77, 0 roses"),
    ("Keep mine", "Night 77 | 3 roses | 1 laurel | 19 coins", "Night 77, 3 roses, 1 peek, laurel"),
  )
  tab.click(answer)
  tab.reload()
  finish_with(tab, gala_77_answer)
  expect text(tab, "#night, #roses, #laurels, #purse") == outcome
  tab.click(role(:button, "Playbill"))
  expect tab.is_visible(role(:button, listing))
}

test "the ending asks nothing, and the same pulls win again" {
  set_time_limit(120s)
  tab = open_practice()
  peek_after(tab, "Sun")
  tie(tab, "Sun", "1 to 3")
  finish_with(tab, gala_77_answer)
  tab.click("Start over")
  expect_as_dealt(tab)
  expect text(tab, "#night, #purse") == "Night 77 · practice | 20 coins"
  finish_with(tab, gala_77_answer)
  expect text(tab, "#roses, #verdict") == "0 roses | Bravo!"
}

test "a first playing's ending leads to practice, which can't change what it won" {
  (pulls, roses, listing) = each(
    ("Sun", "0 roses", "Night 77, 0 roses"),
    (gala_77_answer, "3 roses", "Night 77, 3 roses, 1 peek, laurel"),
  )
  tab = open_page("{gala_77}&beat=16")
  peek_after(tab, "Sun")
  finish_with(tab, pulls)
  tab.click("Watch the answer")
  tab.click("Start over")
  wait(10s)
  expect_as_dealt(tab)
  expect text(tab, "#night, #to-beat") == "Night 77 · practice | To beat: 16 peeks"
  finish_with(tab, gala_77_answer)
  expect text(tab, "#practice") == "Practice wins no roses. This night earned you {roses}."
  expect text(tab, "#roses, #laurel, #ovation") == roses
  tab.click(role(:button, "Playbill"))
  expect tab.is_visible(role(:button, listing))
}

test "the first version's ending leads to practice too" {
  tab = open_first_save()
  tab.click(role(:tab, "I Rehearsal"))
  tab.press_in("Start over", "enter")
  expect_as_dealt(tab)
  tab.press("2")
  expect text(tab, "#night, #roses") == "Night 1 · practice | 3 roses"
  expect label(tab, "#pulls") == "Pulled: Moon"
}

test "an ending that has fallen behind doesn't start over what another tab has since begun" {
  (tab, other) = (open_page(gala_77), open_page(gala_77, browser: "other"))
  for player in [tab, other] { finish_with(player, "Sun") }
  other.click("Start over")
  peek_after(other, "Moon")
  save_unheard(tab, other)
  tab.click("Start over")
  expect text(tab, "#night, #purse") == "Night 77 · practice | 19 coins"
}

test "a score to beat stays" {
  tab = open_page("{gala_77}&beat=16")
  pull(tab, "Star")
  start_over(tab)
  for _ in 0..2 {
    expect_as_dealt(tab)
    expect text(tab, "#night, #to-beat") == "Night 77 | To beat: 16 peeks"
    tab.reload()
  }
}

test "the first version's save keeps its roses, and its night in another act" {
  tab = open_first_save()
  tab.click(role(:tab, "IV Gala"))
  pull(tab, "Sun")
  start_over(tab)
  expect_as_dealt(tab)
  tab.click(role(:tab, "II Matinee"))
  expect text(tab, "#night, #roses, #purse") == "Night 77 | 3 roses | 15 coins"
  expect label(tab, "#pulls") == "Pulled: Star" and threads(tab).starts_with("Sun: 1 to 1 |")
}

test "neither a glimpse nor a half-tied thread outlasts a yes, though both outlast a no" {
  set_time_limit(120s)
  tab = open_page("/")
  peek_after(tab, "Sun")
  tab.click("Sun from peg 1")
  tab.click("Start over")
  tab.click("Keep mine")
  expect tab.count(css("#tear .face, .loose")) == 2
  start_over(tab)
  expect tab.count(css("#tear .face, .loose")) == 0
  tab.click("Sun to peg 3")
  expect_as_dealt(tab)
}

test "“How to play” mentions it, and its price" {
  tab = open_page("/")
  tab.click("How to play")
  expect text(tab, ".help ol").contains(
    "“Start over” puts the whole night back as it was dealt, but after a peek or the ending, that makes it practice."
  )
}

test "it works by keyboard, and keeps the focus" {
  tab = open_page("/")
  tab.press("1")
  tab.press_in("Hush", "tab")
  tab.press("enter")
  tab.press_in("Yes, start over", "enter")
  expect_as_dealt(tab)
  expect tab.is_focused("Start over")
  tab.press("2")
  expect label(tab, "#pulls") == "Pulled: Moon"
}

test "it works by touch on a phone" {
  set_time_limit(120s)
  tab = open_tangle()
  tab.resize(each(390, 320), 800)
  for control in ["Start over", "Yes, start over"] { tab.tap(control) }
  expect_as_dealt(tab)
  expect not tab.overflows_horizontally(css("html"))
}

test "a yes that was given with no warning doesn't spend a night that another tab has peeked at" {
  (first, second) = (open_page(gala_77), open_page("/"))
  pull(first, "Sun")
  first.click("Start over")
  expect first.is_visible(plain_question)
  second.click("Peek")
  wait(1s)
  first.click("Yes, start over")
  expect text(first, "#night, #purse") == "Night 77 | 19 coins"
  first.click("Start over")
  expect first.is_visible(warning)
}

test "a yes doesn't start over some other night that another tab has put on stage" {
  (first, second) = (open_page(gala_77), open_page("/"))
  pull(first, "Sun")
  first.click("Start over")
  second.click(role(:tab, "II Matinee"))
  pull(second, "Moon")
  wait(1s)
  first.click("Yes, start over")
  expect label(first, "#pulls") == "Pulled: Moon"
  first.click(role(:tab, "IV Gala"))
  expect label(first, "#pulls") == "Pulled: Sun"
}

import test_tabs { BrowserTab, css, role, wait }
import ../playing {
  finish_with, gala_77, gala_77_answer, label, open_page, peek_after, peek_times, pull, text,
}
import ../saves { fetch_save, first_save, store_save }

with test_tabs

const warning = "You'd lose your unfinished night 77. It won't win roses if you come back to it."

fn open_playbill(tab: BrowserTab) { tab.click(role(:button, "Playbill")) }

fn current(tab: BrowserTab) -> Text { label(tab, ".nights [aria-current=true]") }

fn nights(tab: BrowserTab) -> List<Text> { tab.texts(css(".nights .name")) }

fn nights_from(first: Int) -> List<Text> { List.filled_by(50, at => "Night {first + at}") }

test "a spent night shows its roses, and any record and laurel" {
  set_time_limit(120s)
  (peeks, is_prompted, line, roses, laurels, sums) = each(
    (15, false, "Night 77, 3 roses, 15 peeks, laurel", 3, 1, "3 roses, 1 laurel"),
    (15, true, "Night 77, 2 roses, 15 peeks", 2, 0, "2 roses, 0 laurels"),
  )
  tab = open_page("/?act=matinee&night=79")
  finish_with(tab, "Sun")
  tab.visit(gala_77)
  peek_times(tab, peeks)
  if is_prompted { tab.click("Wake the prompter") }
  finish_with(tab, gala_77_answer)
  tab.click("Next night")
  finish_with(tab, "Sun")
  for _ in 0..2 {
    open_playbill(tab)
    expect tab.is_visible(line) and tab.is_visible("Night 79, not played")
    expect current(tab) == "Night 78, 0 roses"
    expect text(tab, "hgroup h3, #totals") == "Act IV · The Gala | 2 nights played, {sums}"
    expect text(tab, ".record") == "15 peeks" and tab.count(css(".nights .laurel")) == laurels
    expect tab.count(css(".rose:not(.missed)")) == roses and tab.count(css(".rose")) == 6
    tab.reload()
  }
}

test "a win in the Rehearsal has a record, unless an old save holds it" {
  tab = open_page("/")
  is_old = each(false, true)
  if is_old {
    store_save(tab, first_save)
    tab.click(role(:tab, "I Rehearsal"))
  } else {
    finish_with(tab, "Moon, Sun, Star")
  }

  open_playbill(tab)
  expect current(tab) == if is_old { "Night 1, 3 roses" } else { "Night 1, 3 roses, 0 peeks" }
  expect text(tab, "#totals") == "1 night played, 3 roses, 0 laurels"
}

test "a spent night that's chosen is practice, has no score to beat, and keeps its line" {
  set_time_limit(120s)
  (peeks, first_playing, line) =
    each((16, gala_77_answer, "Night 77, 3 roses, 16 peeks"), (0, "Sun", "Night 77, 0 roses"))
  tab = open_page("{gala_77}&beat=3")
  peek_times(tab, peeks)
  finish_with(tab, first_playing)
  tab.click("Next night")
  open_playbill(tab)
  tab.click(line)
  expect text(tab, "#night, #to-beat, dialog") == "Night 77 · practice"
  finish_with(tab, gala_77_answer)
  open_playbill(tab)
  expect current(tab) == line
}

test "it opens at the current night, has 50 to a page, and browsing changes nothing" {
  tab = open_page(gala_77)
  peek_after(tab, "Sun")
  saved = fetch_save(tab)
  for _ in 0..2 {
    open_playbill(tab)
    expect nights(tab) == nights_from(51) and tab.is_focused("Night 77, not played")
    expect text(tab, "#totals") == "0 nights played, 0 roses, 0 laurels"
    tab.click("Previous page")
    expect nights(tab) == nights_from(1) and tab.count(css(".nights [aria-current=true]")) == 0
    tab.click("Page 21")
    expect nights(tab) == ["Night 1001"]
    tab.click("Previous page")
    expect nights(tab) == nights_from(951)
    tab.click("Close the playbill")
  }

  expect fetch_save(tab) == saved
}

test "choosing a night asks what its link would, and choosing the current one asks nothing" {
  tab = open_page("{gala_77}&beat=3")
  peek_after(tab, "Sun")
  open_playbill(tab)
  tab.click("Night 77, not played")
  expect text(tab, "#night, #to-beat, #purse, dialog") == "Night 77 | To beat: 3 peeks | 19 coins"
  open_playbill(tab)
  tab.click("Night 78, not played")
  expect tab.is_visible("Play night 78 of the Gala?") and tab.is_visible(warning)
  expect nights(tab).is_empty()
  (answer, outcome) = each(
    ("Keep mine", "Night 77 | To beat: 3 peeks | 19 coins"),
    ("Play it", "Night 78 | 20 coins"),
  )
  tab.click(answer)
  expect text(tab, "#night, #to-beat, #purse") == outcome
}

fn enter(tab: BrowserTab, typed: Str) {
  tab.type("Go to night", typed)
  tab.press("enter")
}

test "“Go to night” refuses what isn't a night, and asks before it spends one" {
  tab = open_page(gala_77)
  peek_after(tab, "Sun")
  open_playbill(tab)
  for typed in ["", "0", "1002", "x"] {
    enter(tab, typed)
    expect text(tab, "#refusal") == "Choose a night from 1 to 1001."
  }

  tab.type("Go to night", "")
  for key in ["1", "2", "3"] { tab.press(key) }
  expect tab.value("Go to night") == "123" and text(tab, "#refusal") == ""
  expect label(tab, "#pulls") == "Pulled: nothing"
  tab.press("enter")
  expect tab.is_visible(warning) and nights(tab).is_empty()
  (answer, outcome, sums) = each(
    ("Keep mine", "Night 77 | 19 coins", "0 nights"),
    ("Play it", "Night 123 | 20 coins", "1 night"),
  )
  tab.click(answer)
  expect text(tab, "#night, #purse") == outcome
  open_playbill(tab)
  expect text(tab, "#totals") == "{sums} played, 0 roses, 0 laurels"
}

test "a second Enter doesn't give up the night" {
  tab = open_page(gala_77)
  peek_after(tab, "Sun")
  open_playbill(tab)
  enter(tab, "123")
  tab.press("enter")
  expect text(tab, "#night, #purse") == "Night 77 | 19 coins"
}

test "it asks about a night that another tab began while it was open" {
  (tab, other) = (open_page(gala_77), open_page(gala_77, browser: "other"))
  open_playbill(tab)
  peek_after(other, "Sun")
  store_save(tab, fetch_save(other), is_heard: each(true, false))
  tab.click("Night 78, not played")
  expect tab.is_visible(warning)
}

test "it works by keyboard, and the game's keys rest wherever the focus is" {
  set_time_limit(120s)
  tab = open_page(gala_77)

  // Measuring moves the test to Chromium, where a control that's redrawn can really lose the focus.
  expect tab.bounding_box(role(:button, "Playbill")).y < 60.0
  pull(tab, "Sun")
  saved = fetch_save(tab)
  tab.press_in(role(:button, "Playbill"), "enter")
  for control in [
    "Page 1", "Previous page", "Page 5", "Page 21", "Page 17", "Page 1", "Next page",
  ] {
    tab.press_in(control, "enter")
    expect tab.is_focused(control)
    for key in ["1", "p", "backspace", "x"] { tab.press(key) }
  }

  tab.click(css(".playbill h2"))
  tab.press("2")
  tab.press("escape")
  expect fetch_save(tab) == saved and tab.is_focused(role(:button, "Playbill"))
  for key in ["enter", "tab", "enter"] { tab.press(key) }
  tab.press_in("Play it", "enter")
  tab.press("3")
  expect text(tab, "#night") == "Night 78" and label(tab, "#pulls") == "Pulled: Star"
}

test "on a phone, the current night is in view and nothing scrolls sideways" {
  set_time_limit(120s)
  (width, height) = each((390, 800), (320, 568), (850, 400))
  tab = open_page("/?act=gala&night=1000")
  tab.resize(width, height)
  pull(tab, "Sun")
  saved = fetch_save(tab)
  longest = saved
    .replace(`"best":[`, `"best":[[["gala",1000],3]`)
    .replace(`"records":[`, `"records":[[["gala",1000],15]`)
  store_save(tab, longest)
  open_playbill(tab)
  wait(1s)
  line = tab.bounding_box("Night 1000, 3 roses, 15 peeks, laurel")
  list = tab.bounding_box(css(".nights"))
  expect list.y <= line.y and line.y + line.height <= min(list.y + list.height, F64(height))
  for part in ["html", ".playbill", ".nights", ".nights [aria-current=true]"] {
    expect not tab.overflows_horizontally(css(part))
  }
}

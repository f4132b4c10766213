import test_tabs { BrowserTab, css, open_blank_tab, role }
import ../playing {
  finish_with, gala_77, label, open_page, peek_after, pull, raise_anyway, text, tie,
}
import ../touching { middle, open_phone, scrolled }

with test_tabs

fn sun_threads(tab: BrowserTab) -> Text { label(tab, ".rope-sun .loom svg") }

test "a thread is tied by pressing its ends in either order" {
  tab = open_page("/")
  tie(tab, "Sun", "1 to 3")
  expect tab.attribute(css(".loom .thread"), "d") == "M20 0C20 36 100 36 100 72"
  tab.click("Sun to peg 2")
  tab.click("Sun from peg 7")
  expect sun_threads(tab) == "Sun: 1 to 3, 7 to 2"
  expect label(tab, ".rope-moon .loom svg") == "Moon: no threads"
}

test "a half-tied thread is dropped by a second press or by Escape" {
  tab = open_page("/")
  tab.click("Sun from peg 1")
  if each(true, false) { tab.click("Sun from peg 1") } else { tab.press("escape") }
  tab.click("Sun to peg 2")
  expect sun_threads(tab) == "Sun: no threads"
}

test "a half-tied thread outlasts a move, but not a change of show" {
  set_time_limit(120s)
  tab = open_page(gala_77)
  pull(tab, "Sun")
  tab.click(role(:tab, "I Rehearsal"))
  tab.click("Sun from peg 1")
  if each(true, false) { peek_after(tab, "Moon") }
  expect tab.count(css(".loose")) == 1
  if each(true, false) { tab.click(role(:tab, "IV Gala")) } else { finish_with(tab, "Sun") }
  expect tab.count(css(".loose")) == 0
}

test "a thread can be replaced, or cut from either end" {
  tab = open_page("/")
  tie(tab, "Sun", "1 to 3, 2 to 3, 5 to 6")
  expect sun_threads(tab) == "Sun: 2 to 3, 5 to 6"
  tab.click(each("Sun from peg 2", "Sun to peg 3"))
  tab.click("Cut Sun's thread")
  expect sun_threads(tab) == "Sun: 5 to 6"
}

test "a cut leaves the other ropes' threads alone" {
  tab = open_page("/")
  tie(tab, "Sun", "2 to 3")
  tie(tab, "Star", "2 to 5")
  tab.click("Star from peg 2")
  tab.click("Cut Star's thread")
  expect sun_threads(tab) == "Sun: 2 to 3"
  expect label(tab, ".rope-star .loom svg") == "Star: no threads"
}

// A drag needs layout, and measuring the page moves the test to Chromium, which has it.
fn open_laid_out() -> BrowserTab {
  tab = open_page("/")
  tab.resize(1280, 1100)
  expect tab.bounding_box("Sun from peg 2").y < tab.bounding_box("Sun to peg 7").y
  tab
}

test "a drag ties a thread, and leaves no peg held" {
  set_time_limit(120s)
  tab = open_laid_out()
  tab.drag("Sun from peg 2", "Sun to peg 7")
  tab.drag("Sun to peg 1", "Sun from peg 3")
  expect tab.count(css(".loom [aria-pressed=true]")) == 0
  tie(tab, "Sun", "4 to 4")
  expect sun_threads(tab) == "Sun: 2 to 7, 3 to 1, 4 to 4"
}

test "a mouse's drag that ends off the card doesn't turn the next press into a thread" {
  set_time_limit(120s)
  tab = open_laid_out()
  tie(tab, "Sun", "1 to 3, 2 to 7")
  tab.drag("Sun from peg 2", "Moon to peg 4")
  tab.click("Sun to peg 3")
  expect sun_threads(tab) == "Sun: 1 to 3, 2 to 7"
}

test "wherever a drag ends, nothing is left held, and the next press of any kind counts" {
  set_time_limit(5m)
  tab = open_laid_out()
  ending = each("Sun to peg 7", "Sun from peg 3", "Moon to peg 4", "Pull Star")
  for way in ["voice", "mouse", "key", "finger"] {
    tab.drag("Sun from peg 2", ending)
    expect text(tab, ".loom [aria-pressed=true]") == "" and tab.count(css(".loose")) == 0
    match way {
      "mouse" => tab.click("Sun to peg 5")
      "key" => tab.press_in("Sun to peg 5", "enter")
      "finger" => tab.tap("Sun to peg 5")
      // Voice control sends a click with no pointer or key before it.
      else => tab.fire_event("Sun to peg 5", "click")
    }

    expect text(tab, ".loom [aria-pressed=true]") == "5"
    tab.press_in("Sun to peg 5", "escape")
  }

  expect sun_threads(tab)
    == if ending == "Sun to peg 7" { "Sun: 2 to 7" } else { "Sun: no threads" }
}

test "a drag draws a loose thread only until the curtain is up" {
  set_time_limit(120s)
  tab = open_laid_out()
  pull(tab, "Sun")
  is_over = each(false, true)
  if is_over { raise_anyway(tab) }
  tab.point_at(css(".rope-sun .loom"), 15, 15)
  tab.pointer_down()
  tab.point_at(css(".rope-sun .loom"), 100, 125)
  expect tab.count(css(".loose")) == if is_over { 0 } else { 1 }
}

test "a finger's drag ties nothing, however it ends" {
  set_time_limit(120s)
  tab = open_blank_tab()
  tab.add_touch_screen()
  tab.resize(1280, 1100)
  tab.visit("/")
  tab.finger_down("Sun from peg 2", 10, 10)
  tab.finger_move("Sun to peg 7", 10, 10)
  ending = each("lifted", "interrupted", "strayed")
  if ending == "strayed" { tab.finger_move("Moon to peg 4", 10, 10) }
  if ending == "interrupted" { tab.cancel_touch() } else { tab.finger_up() }
  expect sun_threads(tab) == "Sun: no threads"
  expect tab.count(css(".loose")) == 0
}

const true_sun = "1 to 2, 2 to 6, 3 to 3, 4 to 1, 5 to 7, 6 to 5, 7 to 4"

// Scrolls Sun's card to the middle of the screen.
fn open_with_sun_tied() -> BrowserTab {
  tab = open_phone(gala_77, 390, 800)
  tie(tab, "Sun", true_sun)
  card = css("article.rope-sun")
  tab.scroll_by(card, 0, middle(tab.bounding_box(card)).y - 400.0)
  tab
}

// Returns how far the page scrolled.
fn swipe(tab: BrowserTab, peg: Str, across: F64, down: F64) -> F64 {
  before = scrolled(tab)
  tab.finger_down(peg, 20, 17)
  tab.finger_move(peg, 20.0 + across, 17.0 + down)
  tab.finger_up()
  scrolled(tab) - before
}

test "a swipe from a peg scrolls the page and leaves the threads, and two taps tie one" {
  set_time_limit(120s)
  tab = open_with_sun_tied()
  expect swipe(tab, "Sun to peg 4", 0, -80) > 40.0
  expect swipe(tab, "Sun from peg 4", 0, 80) < -40.0
  expect sun_threads(tab) == "Sun: {true_sun}"
  expect tab.count(css(".loom [aria-pressed=true], .loose")) == 0
  for end in ["Moon from peg 1", "Moon to peg 2"] { tab.tap(end) }
  expect label(tab, ".rope-moon .loom svg") == "Moon: 1 to 2"
}

test "no swipe from a peg changes the notes, or the end that's held" {
  set_time_limit(5m)
  tab = open_with_sun_tied()
  held = each("", "2")
  if held != "" { tab.tap("Sun from peg {held}") }
  for peg in ["Sun to peg 3", "Sun from peg 4", "Sun to peg 4", "Sun from peg 5"] {
    for (across, down) in [
      (0.0, 25.0), (0.0, 55.0), (45.0, 90.0), (0.0, 120.0), (100.0, 0.0), (100.0, 60.0),
    ] {
      for way in [1.0, -1.0] {
        moved = swipe(tab, peg, across * way, down * way)
        expect sun_threads(tab) == "Sun: {true_sun}"
          and text(tab, ".loom [aria-pressed=true]") == held
        expect down <= across or moved * way < 0.0
      }
    }
  }
}

test "the rest of a rope can be tied once there's only one way, even a mistaken one" {
  tab = open_page("/")
  tie(tab, "Sun", "1 to 3")
  expect not tab.is_visible("Tie the rest of Sun")
  tie(tab, "Sun", "4 to 5")
  tab.click("Tie the rest of Sun")
  expect sun_threads(tab) == "Sun: 1 to 3, 2 to 2, 3 to 1, 4 to 5, 5 to 4, 6 to 6, 7 to 7"
  expect not tab.is_visible("Tie the rest of Sun")
}

test "each rope's card has that rope's tag" {
  (act, tags) = each(
    ("rehearsal", ["swaps two pairs", "swaps two pairs", "swaps two pairs"]),
    ("matinee", ["turns a ring of three", "swaps two pairs", "turns a ring of four"]),
    ("premiere", ["turns a ring of five", "swaps three pairs", "turns two rings of three"]),
    ("gala", ["has lost its tag", "has lost its tag", "has lost its tag"]),
  )
  tab = open_page("/?act={act}&night=1")
  for at, rope in ["sun", "moon", "star"] { expect text(tab, ".rope-{rope} h3 small") == tags[at] }
}

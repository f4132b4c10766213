import test_tabs { BrowserTab, css, wait }
import ./playing { finish_with, gala_77, gala_77_answer, label, open_page, peek_after, pull, text }
import ./saves { fetch_save, load_save }

with test_tabs

test "the page opens on the masks and the request" {
  tab = open_page("/")
  expect tab.attribute(css("#on-stage"), "aria-label")
    == "On stage: Rage, Mischief, Joy, Fright, Grief, Slumber, Love"
  expect tab.attribute(css("#request"), "aria-label")
    == "Requested: Love, Fright, Rage, Joy, Mischief, Grief, Slumber"
}

test "a pull drops the curtain, and shows nothing for free" {
  tab = open_page("/")
  expect tab.is_visible(css("#on-stage"))
  pull(tab, "Sun")
  wait(1s)
  expect not tab.is_visible(css("#on-stage"))
  expect label(tab, "#tear") == "Through the tear: darkness"
  expect text(tab, "#purse") == "16 coins"
}

test "a peek costs a coin, shows one mask for a moment, and rehangs the row" {
  tab = open_page("/")
  peek_after(tab, "Star, Sun, Moon")
  expect tab.count(css("#tear .mask-fright")) == 1
  expect text(tab, "#news")
    == "You saw Fright, carried from peg 4 to peg 3. The masks are back in the opening row."
  expect text(tab, "#purse") == "15 coins"
  expect label(tab, "#pulls") == "Pulled: nothing"
  wait(3s)
  expect label(tab, "#tear") == "Through the tear: darkness"
}

test "the tear goes dark as soon as a rope is pulled" {
  tab = open_page("/")
  peek_after(tab, "Sun")
  expect label(tab, "#tear") == "Through the tear: Rage"
  pull(tab, "Moon")
  expect label(tab, "#tear") == "Through the tear: darkness"
}

test "the same peek can't be paid for twice" {
  tab = open_page("/")
  peek_after(tab, "Moon")
  expect tab.is_disabled("Peek")
  pull(tab, "Moon")
  expect tab.is_disabled("Peek")
  expect text(tab, "#news") == "You've already paid for these pulls. They bring Love to the tear."
}

test "the ropes stop at eight pulls, which can be taken back" {
  tab = open_page("/")
  pull(tab, "Sun, Moon, Star, Sun, Sun, Moon, Moon, Star")
  expect tab.is_disabled("Pull Sun")
  tab.click("Take back a pull")
  expect label(tab, "#pulls") == "Pulled: Sun, Moon, Star, Sun, Sun, Moon, Moon"
  tab.click("Take back all pulls")
  expect label(tab, "#pulls") == "Pulled: nothing"
}

fn exchange(saved: Str, a: Str, b: Str) -> Text {
  saved.replace(a, "#").replace(b, a).replace("#", b)
}

// The stage's label is asked for by itself, since the curtain hides it from `screen`.
fn all_that_shows(tab: BrowserTab) -> Text {
  tab.screen() + (tab.attribute(css("#on-stage"), "aria-label") else "")
}

test "two nights that differ only in their ropes look the same until the curtain rises" {
  set_time_limit(120s)
  (first, second) = (open_page("/"), open_page("/", browser: "other"))
  pull(first, "Sun")

  // In the second, Moon does what Star did, and Star what Moon did.
  saved = fetch_save(first)
  (rehearsal, some(rest)) = saved.cut_text(`"matinee"`) else panic("there's no Matinee")
  rerigged = exchange(exchange(rehearsal, "moon", "star"), "[0,4,6,3,1,5,2]", "[0,3,2,1,4,6,5]")
  load_save(second, rerigged + `"matinee"` + rest)

  for step in [
    "Peek", "Sun from peg 1", "Sun to peg 3", "Work backward", "Pull Moon", "Pull Sun", "Pull Star",
    "Raise the curtain",
  ] {
    for tab in [first, second] { tab.click(step) }
    expect all_that_shows(first) == all_that_shows(second)
  }

  for tab in [first, second] { tab.click("Raise it anyway") }
  expect text(first, "#verdict") == "Bravo!" and text(second, "#verdict") == "A polite cough."
}

test "the page fits a small phone, a tablet and a laptop" {
  set_time_limit(120s)
  tab = open_page("/")
  peek_after(tab, "Sun, Moon, Star, Sun, Moon, Star, Sun, Moon")
  for width in [320, 700, 1000] {
    tab.resize(width, 800)
    expect not tab.overflows_horizontally(css("html"))
  }
}

test "the ending's laurel isn't cut off on a small phone" {
  set_time_limit(120s)
  tab = open_page("{gala_77}&beat=20")
  tab.resize(320, 800)
  finish_with(tab, gala_77_answer)
  expect not tab.overflows_horizontally(css("html"))
  expect not tab.overflows_horizontally(css(".theater"))
}

test "pressing things at random breaks nothing" {
  set_time_limit(5m)
  open_page("/").run_random_steps(150)
}

// Steps that the page tests share. Most tests play the first night of the first act, and their
// answers are worked out by hand from its ropes:
//
//   Sun swaps pegs 1 and 3, and 2 and 7.
//   Moon swaps pegs 2 and 5, and 3 and 7.
//   Star swaps pegs 2 and 4, and 6 and 7.
//
// The tear is at peg 3, and Moon, Sun, Star sets the requested row.
import test_tabs { BrowserTab, css, open_tab, wait }
import ./rules/steps { different_pulls }

pub const gala_77 = "/?act=gala&night=77"
pub const gala_77_answer = "Star, Sun, Sun, Moon, Moon, Sun"

// A test that makes a sound has to move to Chromium, which is much slower.
pub fn open_page(address: Str, browser: Str = "tab") -> BrowserTab {
  tab = open_tab(address, browser: browser)
  tab.store(:local, "muted", "true")
  tab
}

pub fn pull(tab: BrowserTab, ropes: Str) {
  for rope in ropes.split_text(", ") { tab.click("Pull {rope}") }
}

pub fn peek_after(tab: BrowserTab, ropes: Str) {
  pull(tab, ropes)
  tab.click("Peek")
}

// Pays for this many different peeks.
pub fn peek_times(tab: BrowserTab, count: Int) {
  for number in 0..count {
    peek_after(tab, different_pulls(number).map(rope => rope.label).join(", "))
  }
}

pub fn label(tab: BrowserTab, selector: Str) -> Text { tab.name_of(css(selector)) }

pub fn text(tab: BrowserTab, selector: Str) -> Text { tab.texts(css(selector)).join(" | ") }

// Ties threads that are written as in "1 to 3, 3 to 1".
pub fn tie(tab: BrowserTab, rope: Str, threads: Str) {
  for thread in threads.split_text(", ") {
    (from, some(to)) = thread.cut_text(" to ") else panic("not a thread")
    tab.click("{rope} from peg {from}")
    tab.click("{rope} to peg {to}")
  }
}

pub fn tie_true_threads(tab: BrowserTab) {
  tie(tab, "Sun", "1 to 3, 2 to 7, 3 to 1, 4 to 4, 5 to 5, 6 to 6, 7 to 2")
  tie(tab, "Moon", "1 to 1, 2 to 5, 3 to 7, 4 to 4, 5 to 2, 6 to 6, 7 to 3")
  tie(tab, "Star", "1 to 1, 2 to 4, 3 to 3, 4 to 2, 5 to 5, 6 to 7, 7 to 6")
}

pub fn tie_gala_77(tab: BrowserTab) {
  tie(tab, "Sun", "1 to 2, 2 to 6, 3 to 3, 4 to 1, 5 to 7, 6 to 5, 7 to 4")
  tie(tab, "Moon", "1 to 2, 2 to 5, 3 to 6, 4 to 7, 5 to 1, 6 to 3, 7 to 4")
  tie(tab, "Star", "1 to 6, 2 to 5, 3 to 1, 4 to 7, 5 to 4, 6 to 3, 7 to 2")
}

// The ending's buttons take no tap or click for a second and a half.
pub fn wait_for_ending() { wait(2s) }

// A question ignores a tap or a click on the spot where the last one was, for a second.
pub fn wait_out_last_tap() { wait(2s) }

pub fn raise_anyway(tab: BrowserTab) {
  tab.click("Raise the curtain")

  // Without this pause the page would compare the two clicks' positions, which needs Chromium.
  wait(1s)
  tab.click("Raise it anyway")
  wait_for_ending()
}

pub fn finish_with(tab: BrowserTab, ropes: Str) {
  pull(tab, ropes)
  raise_anyway(tab)
}

// What's needed for a thread is all in view at once.
import test_tabs { BrowserTab, css, wait }
import ./playing { finish_with, gala_77, label, open_page, peek_after, peek_times, pull, text, tie }
import ./saves { fetch_save, store_save }
import ./touching { count_in_view }

with test_tabs

fn expect_one_screen(tab: BrowserTab, height: Int) {
  wait(1s)
  expect count_in_view(tab, css("h1, .wings button, [aria-label=Peek]"), height) == 5
  expect count_in_view(tab, "Start over", height) == 1
  expect count_in_view(tab, css(".loom button"), height) == 42
}

// A browser's own bars leave less than the screen's 768.
test "on a laptop, the ropes, “Peek”, “Start over” and all the pegs fit on one screen" {
  set_time_limit(120s)
  height = each(768, 650)
  tab = open_page("/")
  tab.resize(1366, height)
  expect_one_screen(tab, height)
  peek_after(tab, "Sun")
  tie(tab, "Sun", "1 to 3")
  peek_after(tab, "Moon, Sun")
  expect text(tab, "aside button") == "Hush"
  expect_one_screen(tab, height)
  tab.visit("{gala_77}&beat=16")
  expect text(tab, "#to-beat") == "To beat: 16 peeks"
  expect_one_screen(tab, height)
}

test "they still fit when the top of the page has the most to say" {
  set_time_limit(120s)
  tab = open_page("/?act=gala&night=1001&beat=20")
  tab.resize(1366, 768)
  pull(tab, "Sun")
  var (roses, records) = (List<Text>(), List<Text>())
  for act in ["rehearsal", "matinee", "premiere", "gala"] {
    for night in 1..=1001 {
      roses.push("[[\"{act}\",{night}],3]")
      records.push("[[\"{act}\",{night}],8]")
    }
  }

  saved = fetch_save(tab)
  full = saved
    .replace(`"best":[`, `"best":[` + roses.join(","))
    .replace(`"records":[`, `"records":[` + records.join(","))
  store_save(tab, full)
  tab.click("Wake the prompter")
  expect text(tab, "#night, #roses, #laurels")
    == "Night 1001 · practice | 12,012 roses | 3,003 laurels"
  expect_one_screen(tab, 768)
}

fn expect_latest_in_sight(tab: BrowserTab, peg: Str, height: Int) {
  latest = tab.bounding_box(css("#latest"))
  expect count_in_view(tab, css("#latest"), height) == 1 and count_in_view(tab, peg, height) == 1
  expect not latest.overlaps(tab.bounding_box(peg))
  expect not latest.overlaps(tab.bounding_box(css("aside")))
}

test "on a phone, the latest peek is in sight while any rope's thread is tied" {
  set_time_limit(120s)
  tab = open_page(gala_77)
  tab.resize(390, 800)
  peek_times(tab, 12)
  expect label(tab, "#latest") == "Latest: {label(tab, ".peeks li:first-child button")}"
  expect label(tab, "#latest").starts_with("Latest: Peek 12: Moon, Sun, Star showed")
  if each(false, true) { tab.click("Wake the prompter") }
  for (width, height) in [(390, 800), (320, 568), (850, 400)] {
    tab.resize(width, height)
    tab.focus("Mute")
    for rope in ["Sun", "Moon", "Star"] {
      for peg in ["{rope} from peg 2", "{rope} to peg 4"] {
        tab.click(peg)
        expect_latest_in_sight(tab, peg, height)
      }
    }

    expect not tab.overflows_horizontally(css("html"))
  }
}

test "on a phone, “Your peeks” lists them all, with no scrolling of its own" {
  set_time_limit(120s)
  count = each(12, 20)
  tab = open_page(gala_77)
  peek_times(tab, count)
  for (width, height) in [(390, 800), (320, 568), (850, 400)] {
    tab.resize(width, height)
    list = tab.bounding_box(css(".peeks ol"))
    lines = tab.bounding_boxes(css(".peeks li"))
    expect lines.count(line => line.y >= list.y and line.y + line.height <= list.y + list.height)
      == count
    expect not tab.overflows_horizontally(css("html"))
  }
}

test "the latest peek isn't shown twice in a wide window, or once the curtain is up" {
  tab = open_page("/")
  peek_after(tab, "Moon")
  peek_after(tab, "Sun")
  expect not tab.is_visible(css("#latest"))
  tab.resize(390, 800)
  expect text(tab, "#latest .journey, #latest .standing") == "1 → 3 | clue"
  finish_with(tab, "Sun")
  expect not tab.is_visible(css("#latest"))
}

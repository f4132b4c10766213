// What's needed for a thread is all in view at once.
import test_tabs { BrowserTab, css, wait }
import ./playing { gala_77, open_page, peek_after, pull, text, tie }

with test_tabs

fn count_in_view(tab: BrowserTab, target: Str, height: Int) -> Int {
  tab.bounding_boxes(target).count(box => box.y >= 0.0 and box.y + box.height <= F64(height))
}

fn expect_one_screen(tab: BrowserTab, height: Int) {
  wait(1s)
  expect count_in_view(tab, css("h1, .wings button, [aria-label=Peek]"), height) == 5
  expect count_in_view(tab, css(".loom button"), height) == 42
}

// A browser's own bars leave less than the screen's 768.
test "on a laptop, the ropes, “Peek” and all the pegs fit on one screen" {
  set_time_limit(120s)
  height = each(768, 650)
  tab = open_page("/")
  tab.resize(1366, height)
  expect_one_screen(tab, height)
  peek_after(tab, "Sun")
  tie(tab, "Sun", "1 to 3")
  peek_after(tab, "Moon, Sun")
  expect text(tab, "aside button") == "Hush"
  expect_one_screen(tab, height)
  tab.visit("{gala_77}&beat=16")
  expect text(tab, "#to-beat") == "To beat: 16 peeks"
  expect_one_screen(tab, height)
}

test "they still fit when the top of the page has the most to say" {
  set_time_limit(120s)
  tab = open_page("/?act=gala&night=1001&beat=20")
  tab.resize(1366, 768)
  pull(tab, "Sun")
  var (roses, records) = (List<Text>(), List<Text>())
  for act in ["rehearsal", "matinee", "premiere", "gala"] {
    for night in 1..=1001 {
      roses.push("[[\"{act}\",{night}],3]")
      records.push("[[\"{act}\",{night}],8]")
    }
  }

  saved = tab.stored(:local, "season") else panic("nothing was saved")
  full = saved
    .replace(`"best":[`, `"best":[` + roses.join(","))
    .replace(`"records":[`, `"records":[` + records.join(","))
  tab.store(:local, "season", full)
  tab.click("Wake the prompter")
  expect text(tab, "#night, #roses, #laurels")
    == "Night 1001 · practice | 12,012 roses | 3,003 laurels"
  expect_one_screen(tab, 768)
}

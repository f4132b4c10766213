// No rose is lost unless the page says that the save couldn't be read.
import test_tabs { BrowserTab, wait }
import ./playing { open_page, pull, raise_anyway, text }

with test_tabs

const message = "Your saved season couldn't be read, so a new one has begun."

// Returns the save that holds them.
fn win_three_roses(tab: BrowserTab) -> Text {
  pull(tab, "Moon, Sun, Star")
  raise_anyway(tab)
  tab.stored(:local, "season") else panic("nothing was saved")
}

test "the page says when a save couldn't be read, and keeps its text" {
  tab = open_page("/")
  damaged = win_three_roses(tab).replace(`"coins":20`, `"coins":99`)
  tab.store(:local, "season", damaged)
  if each(true, false) { tab.reload() } else { tab.visit("/?act=gala&night=5") }
  expect tab.is_visible(message) and text(tab, "#roses") == "0 roses"
  wait(1m)
  expect tab.is_visible(message)
  pull(tab, "Sun")
  expect tab.is_visible(message)
  tab.reload()
  expect not tab.is_visible(message)
  expect tab.stored(:local, "season.unread") == damaged
}

import test_tabs { open_tab }
import ./playing { finish_with, peek_after, text }

test "muting lasts through a reload" with test_tabs {
  tab = open_tab("/")
  expect tab.attribute("Mute", "aria-pressed") == "false"
  tab.click("Mute")
  tab.reload()
  expect tab.attribute("Mute", "aria-pressed") == "true"
}

test "a night can be played with the sound on" with test_tabs {
  set_time_limit(120s)
  tab = open_tab("/")
  peek_after(tab, "Sun")
  finish_with(tab, "Moon, Sun, Star")
  expect text(tab, "#verdict") == "Bravo!"
}

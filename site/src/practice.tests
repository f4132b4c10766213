// Only a night's first playing wins roses.
import test_tabs { BrowserTab }
import ./playing { open_page, peek_after, pull, raise_anyway, text }

with test_tabs

const gala_77 = "/?act=gala&night=77"
const gala_78 = "/?act=gala&night=78"
const gala_77_answer = "Star, Sun, Sun, Moon, Moon, Sun"

fn finish_with(tab: BrowserTab, ropes: Str) {
  pull(tab, ropes)
  raise_anyway(tab)
}

test "a night whose answer has been read wins no roses" {
  tab = open_page(gala_77)
  finish_with(tab, "Sun")
  tab.click("Next night")
  tab.visit(gala_77)
  finish_with(tab, gala_77_answer)
  expect text(tab, "#roses, #verdict") == "0 roses | Bravo!"
}

test "a night that was given up with an empty purse wins no roses" {
  set_time_limit(120s)
  tab = open_page(gala_77)
  ropes = ["Sun", "Moon", "Star"]
  for code in 0..20 {
    peek_after(tab, "{ropes[code / 9]}, {ropes[code / 3 % 3]}, {ropes[code % 3]}")
  }

  expect text(tab, "#purse") == "0 coins"
  tab.visit(gala_78)
  tab.click("Play it")
  tab.visit(gala_77)
  finish_with(tab, gala_77_answer)
  expect text(tab, "#roses, #purse, #verdict") == "0 roses | 20 coins | Bravo!"
}

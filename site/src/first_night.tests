// The first night that README.md walks a newcomer through. If one changes, change the other.
import test_tabs { css }
import ./playing { label, open_page, peek_after, pull, text, tie }

test "the first night works just as README.md shows" with test_tabs {
  set_time_limit(120s)
  tab = open_page("/")
  tab.click("Hush")
  for (pulls, mask, rope, thread, is_settled) in [
    ("Sun", "Rage", "Sun", "1 to 3", false),
    ("Moon", "Love", "Moon", "7 to 3", false),
    ("Sun, Moon", "Mischief", "Sun", "2 to 7", true),
    ("Star, Moon", "Slumber", "Star", "6 to 7", false),
    ("Moon, Sun, Moon", "Grief", "Moon", "5 to 2", true),
    ("Star, Sun, Moon", "Fright", "Star", "4 to 2", true),
  ] {
    peek_after(tab, pulls)
    expect label(tab, "#tear") == "Through the tear: {mask}"
    tie(tab, rope, thread)
    expect tab.count(css(".rest")) == if is_settled { 1 } else { 0 }
    if is_settled { tab.click("Tie the rest of {rope}") }
  }

  pull(tab, "Moon, Sun, Star")
  expect text(tab, "#matches") == "7 of 7 in the right place"
  tab.click("Raise the curtain")
  expect text(tab, "#roses, #verdict") == "3 roses | Bravo!"
}

import test_tabs { BrowserTab, wait }
import ./playing {
  finish_with, gala_77, gala_77_answer, label, open_page, peek_after, pull, raise_anyway, text, tie,
  wait_out_last_tap,
}

with test_tabs

test "a friend who opens the link gets the same night" {
  tab = open_page("/?act=premiere&night=1001")
  finish_with(tab, "Sun")
  tab.click("Challenge a friend")
  expect (tab.copied() else "").ends_with("/?act=premiere&night=1001")
  friend = open_page("/?act=premiere&night=1001", browser: "friend")
  expect label(friend, "#request") == label(tab, "#request")

  // After the last night comes the first, and a reload doesn't go back to the link's.
  tab.click("Next night")
  tab.reload()
  expect text(tab, "[aria-selected=true], #night") == "III Premiere | Night 1"
}

fn challenge_from_gala_77() -> BrowserTab {
  tab = open_page(gala_77)
  peek_after(tab, "Sun")
  finish_with(tab, gala_77_answer)
  tab.click("Challenge a friend")
  tab
}

test "the page says that the link has been copied" {
  tab = challenge_from_gala_77()
  expect tab.is_visible("Link copied. Your friend will get the same ropes.")
  expect (tab.copied() else "").ends_with("/?act=gala&night=77&beat=1")
}

type RefusingCopier {}

RefusingCopier is Copier {
  fn write(self, _text: Str) -> Copier.write { :refused }
}

test "a link that can't be copied is shown, and stays" with Copier = RefusingCopier {} {
  tab = challenge_from_gala_77()
  wait(10s)
  expect tab.is_visible("Send your friend this link: https://page.test/?act=gala&night=77&beat=1")
}

// rules/deal.tests pins every night, but not in the JavaScript that a browser runs.
test "an old link leads to the puzzle that it always did" {
  (link, request, answer) = each(
    ("rehearsal&night=2", "Fright, Love, Rage, Mischief, Joy, Grief, Slumber", "Sun, Star, Moon"),
    (
      "matinee&night=77",
      "Fright, Grief, Love, Joy, Slumber, Mischief, Rage",
      "Sun, Sun, Star, Moon",
    ),
    (
      "premiere&night=500",
      "Grief, Rage, Slumber, Fright, Love, Mischief, Joy",
      "Star, Sun, Moon, Star, Star",
    ),
    (
      "gala&night=1001",
      "Fright, Slumber, Joy, Rage, Love, Grief, Mischief",
      "Moon, Sun, Sun, Star, Moon, Star",
    ),
  )
  tab = open_page("/?act={link}")
  expect label(tab, "#request") == "Requested: {request}"
  finish_with(tab, answer)
  expect text(tab, "#verdict") == "Bravo!"
  tab.click("Challenge a friend")
  expect (tab.copied() else "").ends_with("/?act={link}&beat=0")
}

test "a link asks before it replaces an unfinished night" {
  tab = open_page("/")
  peek_after(tab, "Sun")
  tab.visit("/?act=rehearsal&night=9")
  (answer, outcome) = each(("Keep mine", "Night 1 | 15 coins"), ("Play it", "Night 9 | 16 coins"))
  tab.click(answer)
  expect text(tab, "#night, #purse") == outcome
}

test "a link asks before it loses threads that were tied before the first pull" {
  set_time_limit(120s)
  tab = open_page("/")
  tie(tab, "Sun", "1 to 3")
  tab.visit("/?act=rehearsal&night=9")
  expect tab.is_visible("You'd lose your unfinished night 1.")
  tab.click("Keep mine")
  expect label(tab, ".rope-sun .loom svg") == "Sun: 1 to 3"
}

test "a yes to losing one night doesn't lose another that was begun meanwhile" {
  set_time_limit(120s)
  (first, second) = (open_page("/"), open_page("/"))
  pull(first, "Sun")
  first.visit("/?act=rehearsal&night=9")
  raise_anyway(second)
  second.click("Next night")
  peek_after(second, "Moon")
  wait(1s)
  first.click("Play it")
  expect first.is_visible(
    "You'd lose your unfinished night 2. It won't win roses if you come back to it."
  )
  (answer, outcome) = each(("Keep mine", "Night 2 | 15 coins"), ("Play it", "Night 9 | 16 coins"))

  // The question has come back under the pointer, where a quick second click wouldn't count.
  wait_out_last_tap()
  first.click(answer)
  expect text(first, "#night, #purse") == outcome
}

test "a night that's played again keeps the roses that it first won" {
  set_time_limit(120s)
  tab = open_page("/")
  for pulls in ["Moon, Sun, Star", "Sun, Sun, Moon, Sun, Star"] {
    tab.visit("/?act=rehearsal&night=1")
    finish_with(tab, pulls)
    tab.click("Next night")
    expect text(tab, "#roses") == "3 roses"
  }
}

test "a broken link says so" {
  tab = open_page(each("/?act=gala&night=1002", "/?act=gala", "/?act=opera&night=3"))
  expect tab.is_visible("That link isn't for any night that we play.")
  expect text(tab, "[aria-selected=true], #night") == "I Rehearsal | Night 1"
}

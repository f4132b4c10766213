import test_tabs { BrowserTab, css, role, wait }
import ./playing {
  finish_with, gala_77, gala_77_answer, label, open_page, peek_after, raise_anyway, text,
  wait_for_ending,
}
import ./saves { fetch_save, full_save, load_save, open_first_save, save_unheard }

with test_tabs

test "a show survives a reload, and a visit to another act" {
  tab = open_page("/")
  peek_after(tab, "Sun")
  playing.tie(tab, "Sun", "1 to 3")
  playing.pull(tab, "Star")
  tab.click(role(:tab, "IV Gala"))
  expect text(tab, "#purse") == "20 coins" and text(tab, ".journey") == ""
  expect text(tab, ".caption") == "The audience asks for this row, 6 pulls away"
  tab.reload()
  tab.click(role(:tab, "I Rehearsal"))
  expect text(tab, "#purse") == "15 coins" and text(tab, ".journey") == "1 → 3"
  expect label(tab, ".rope-sun .loom svg") == "Sun: 1 to 3"
  expect label(tab, "#pulls") == "Pulled: Star"
}

test "neither a glimpse nor a half-tied thread follows the player to another act" {
  tab = open_page("/")
  peek_after(tab, "Sun")
  tab.click("Sun from peg 1")
  expect tab.count(css("#tear .face")) == 1
  tab.click(role(:tab, "II Matinee"))
  expect tab.count(css("#tear .face")) == 0
  expect text(tab, "h3 small") == "turns a ring of three | swaps two pairs | turns a ring of four"
  tab.click("Sun to peg 3")
  expect label(tab, ".rope-sun .loom svg") == "Sun: no threads"
}

test "roses are kept, and the next night starts afresh" {
  tab = open_page("/")
  peek_after(tab, "Sun")
  finish_with(tab, "Star, Star, Moon, Sun, Star")
  expect text(tab, ".earned") == "Set the row | Use 11 peeks or fewer"
  tab.reload()
  wait_for_ending()
  tab.click("Next night")
  expect text(tab, "#night, #roses, #purse") == "Night 2 | 2 roses | 16 coins"
}

test "a new night in one act leaves another act's unfinished night alone" {
  tab = open_page("/?act=gala&night=5")
  peek_after(tab, "Sun")
  tab.visit("/?act=matinee&night=9")
  finish_with(tab, "Sun")
  tab.click("Next night")
  expect text(tab, "[aria-selected=true], #night") == "II Matinee | Night 10"
  tab.click(role(:tab, "IV Gala"))
  expect text(tab, "#night, #purse") == "Night 5 | 19 coins"
}

test "the same night of two acts wins roses in each" {
  tab = open_page("/")
  finish_with(tab, "Moon, Sun, Star")
  tab.click("On to the Matinee")
  finish_with(tab, "Moon, Sun, Star, Moon")
  expect text(tab, "#night, #roses") == "Night 1 | 6 roses"
}

test "two tabs share one show, and a stale yes doesn't raise the curtain" {
  (first, second) = (open_page("/"), open_page("/"))
  playing.pull(first, "Moon")
  first.click("Raise the curtain")
  playing.pull(second, "Star")
  wait(1s)
  first.click("Raise it anyway")
  expect first.count(css("#verdict")) == 0
  expect label(first, "#pulls") == "Pulled: Moon, Star"
}

test "a glimpse ends when another tab changes the act" {
  (first, second) = (open_page("/"), open_page("/"))
  peek_after(first, "Sun")
  expect label(first, "#tear") == "Through the tear: Rage"
  second.click(role(:tab, "II Matinee"))
  playing.pull(second, "Moon")
  wait(1s)
  expect label(first, "#tear") == "Through the tear: darkness"
}

test "a season that the first version saved carries on" {
  tab = open_first_save()
  expect text(tab, "[aria-selected=true], #night, #roses, #purse")
    == "II Matinee | Night 77 | 3 roses | 15 coins"
  expect label(tab, ".rope-sun .loom svg") == "Sun: 1 to 1"
  expect label(tab, "#pulls") == "Pulled: Star"
  tab.click(role(:tab, "I Rehearsal"))
  expect text(tab, "#verdict") == "Bravo!"
}

test "a season is saved in the same text as before" {
  set_time_limit(120s)
  tab = open_page("{gala_77}&beat=16")
  peek_after(tab, "Sun")
  finish_with(tab, gala_77_answer)
  tab.visit("/?act=matinee&night=77")
  peek_after(tab, "Sun")
  for control in ["Start over", "Yes, start over"] { tab.click(control) }
  playing.tie(tab, "Sun", "1 to 1")
  expect fetch_save(tab) == full_save
}

test "a saved season carries on with its practice, its laurel and its score to beat" {
  tab = open_page("/")
  load_save(tab, full_save)
  expect text(tab, "[aria-selected=true], #night, #roses, #laurels, #purse")
    == "II Matinee | Night 77 · practice | 3 roses | 1 laurel | 16 coins"
  expect label(tab, ".rope-sun .loom svg") == "Sun: 1 to 1"
  tab.click(role(:tab, "IV Gala"))
  expect text(tab, "#verdict, #rivalry") == "Bravo! | You beat your friend by 15 peeks."
  expect label(tab, "#laurel svg") == "Laurel won:"
}

test "a save that breaks a rule is set aside" {
  tab = open_page("/")
  peek_after(tab, "Sun")
  saved = fetch_save(tab)
  (honest, forged) = each(
    (`"coins":15`, `"coins":99`),
    ("[2,6,0,3,4,5,1]", "[2,2,0,3,4,5,1]"),
    (`"solution":["moon"`, `"solution":["star"`),
    (`"act":"matinee"`, `"act":"premiere"`),
  )
  load_save(tab, saved.replace(honest, forged))
  expect text(tab, "#purse") == "16 coins"
}

test "a save that asks for the opening row is set aside" {
  tab = open_page("/")
  playing.pull(tab, "Sun")
  saved = fetch_save(tab)
  request =
    `["love","fright","rage","joy","mischief","grief","slumber"]},"solution":["moon","sun","star"]`
  opening = `["rage","mischief","joy","fright","grief","slumber","love"]},"solution":[]`
  load_save(tab, saved.replace(request, opening))
  expect label(tab, "#pulls") == "Pulled: nothing"
  expect text(tab, "#prompt").starts_with("Pull Sun and then peek.")
}

test "the game goes on when nothing can be saved" {
  tab = open_page("/")
  tab.set_storage_full(true)
  peek_after(tab, "Sun, Moon")
  expect text(tab, ".journey") == "2 → 3"
}

test "a tab that's ahead of its last save isn't taken to have fallen behind" {
  tab = open_page("/")
  peek_after(tab, "Sun")
  tab.set_storage_full(true)
  peek_after(tab, "Sun, Moon")
  expect text(tab, ".journey") == "2 → 3 | 1 → 3"
  finish_with(tab, "Moon, Sun, Star")
  expect text(tab, "#verdict") == "Bravo!"
}

test "a tab that has fallen behind doesn't skip a night that was begun in another" {
  (tab, other) = (open_page("/"), open_page("/?act=rehearsal&night=2", browser: "other"))
  finish_with(tab, "Sun")
  peek_after(other, "Moon")
  save_unheard(tab, other)
  tab.click("Next night")
  expect text(tab, "#night, #purse") == "Night 2 | 15 coins"
}

test "a tab that has fallen behind doesn't clear away a night that was finished in another" {
  (tab, other) = (open_page("/"), open_page("/?act=gala&night=5", browser: "other"))
  for player in [tab, other] { finish_with(player, "Sun") }
  save_unheard(tab, other)
  tab.click("Next night")
  expect text(tab, "[aria-selected=true], #night") == "IV Gala | Night 5"
  tab.click("Next night")
  expect text(tab, "#night") == "Night 6"
}

test "a tab that has fallen behind neither ends nor pays for a night that it isn't showing" {
  (tab, other) = (open_page("/"), open_page("/?act=gala&night=5", browser: "other"))
  playing.pull(tab, "Sun")
  playing.pull(other, "Moon")
  save_unheard(tab, other)
  if each(true, false) { raise_anyway(tab) } else { tab.click("Peek") }
  expect text(tab, "#night, #purse, #verdict") == "Night 5 | 20 coins"

  // It has caught up, so the next press counts.
  tab.click("Peek")
  expect text(tab, "#purse") == "19 coins"
}

test "a tab that has fallen behind doesn't play as a first playing a night that's now practice" {
  (tab, other) = (open_page("/"), open_page("/", browser: "other"))
  finish_with(other, "Sun")
  other.click("Next night")
  other.visit("/?act=rehearsal&night=1")
  save_unheard(tab, other)
  playing.pull(tab, "Moon")
  expect text(tab, "#night") == "Night 1 · practice" and label(tab, "#pulls") == "Pulled: nothing"
  playing.pull(tab, "Moon")
  expect label(tab, "#pulls") == "Pulled: Moon"
}

// Wins three roses in the Rehearsal, and pays for a peek in the Matinee.
fn open_with_something_to_lose() -> BrowserTab {
  tab = open_page("/")
  finish_with(tab, "Moon, Sun, Star")
  tab.click("On to the Matinee")
  peek_after(tab, "Sun")
  tab
}

test "giving up a night for a link keeps the roses and the other acts" {
  tab = open_with_something_to_lose()
  tab.click(role(:tab, "IV Gala"))
  peek_after(tab, "Sun")
  tab.visit("/?act=gala&night=9")
  tab.click("Play it")
  expect text(tab, "[aria-selected=true], #night, #roses") == "IV Gala | Night 9 | 3 roses"
  tab.click(role(:tab, "II Matinee"))
  expect text(tab, "#night, #purse") == "Night 1 | 15 coins"
}

test "going on from the last night keeps the roses and the other acts" {
  tab = open_with_something_to_lose()
  tab.visit("/?act=gala&night=1001")
  finish_with(tab, "Sun")
  tab.click("Next night")
  expect text(tab, "[aria-selected=true], #night, #roses") == "IV Gala | Night 1 | 3 roses"
  tab.click(role(:tab, "II Matinee"))
  expect text(tab, "#night, #purse") == "Night 1 | 15 coins"
}

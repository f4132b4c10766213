// Only a night's first playing wins roses.
import test_tabs { css, role, wait }
import ./playing {
  finish_with, gala_77, gala_77_answer, open_page, peek_after, peek_times, pull, text, tie,
  wait_for_ending, wait_out_last_tap,
}
import ./saves { fetch_save, first_save, load_save, open_first_save }

with test_tabs

const rehearsal_1 = "/?act=rehearsal&night=1"
const gala_78 = "/?act=gala&night=78"
const plain_question = "You'd lose your unfinished night 77."
const warning = "You'd lose your unfinished night 77. It won't win roses if you come back to it."

test "a night whose answer has been read wins no roses" {
  tab = open_page(gala_77)
  finish_with(tab, "Sun")
  tab.click("Next night")
  tab.visit(gala_77)
  expect text(tab, "#night, #purse") == "Night 77 · practice | 20 coins"
  tab.reload()
  expect text(tab, "#night, #purse") == "Night 77 · practice | 20 coins"
  finish_with(tab, gala_77_answer)
  expect text(tab, "#roses, #verdict") == "0 roses | Bravo!"
  expect text(tab, "#practice") == "Practice wins no roses. This night earned you 0 roses."
  tab.visit("/?act=matinee&night=77")
  expect text(tab, "[aria-selected=true], #night") == "II Matinee | Night 77"
}

test "a night that was given up with an empty purse wins no roses" {
  set_time_limit(120s)
  tab = open_page(gala_77)
  peek_times(tab, 20)
  expect text(tab, "#purse") == "0 coins"
  tab.visit(gala_78)
  tab.click("Play it")
  tab.visit(gala_77)
  finish_with(tab, gala_77_answer)
  expect text(tab, "#roses, #purse, #verdict") == "0 roses | 20 coins | Bravo!"
}

test "a first playing never turns into practice, and practice can't better it" {
  set_time_limit(120s)
  tab = open_page("/")
  finish_with(tab, "Star, Star, Moon, Sun, Star")
  if each(true, false) { tab.reload() } else { tab.visit(rehearsal_1) }
  expect text(tab, "#night, .earned, #practice") == "Night 1 | Set the row | Use 11 peeks or fewer"
  expect tab.count(css("#ovation")) == 1
  wait_for_ending()
  tab.click("Next night")
  tab.visit(rehearsal_1)
  finish_with(tab, "Moon, Sun, Star")
  for _ in 0..2 {
    expect text(tab, "#night, #roses, #verdict") == "Night 1 · practice | 2 roses | Bravo!"
    expect text(tab, "#practice") == "Practice wins no roses. This night earned you 2 roses."
    expect tab.count(css("#ovation, .ending li")) == 0
    expect text(tab, ".ending button")
      == "Watch the answer | Challenge a friend | Next night | On to the Matinee | Start over"
    tab.reload()
  }

  wait_for_ending()
  tab.click("Next night")
  expect text(tab, "#night") == "Night 2"
  finish_with(tab, "Sun, Star, Moon")
  expect text(tab, "#night, #roses, #practice") == "Night 2 | 5 roses"
}

test "“Next night” skips a spent night, whose practice keeps its own roses when it's lost" {
  set_time_limit(120s)
  tab = open_page("/?act=rehearsal&night=2")
  finish_with(tab, "Star, Star, Sun, Star, Moon")
  tab.visit(rehearsal_1)
  finish_with(tab, "Moon, Sun, Star")
  tab.click("Next night")
  expect text(tab, "#night") == "Night 3"
  tab.visit("/?act=rehearsal&night=2")
  expect text(tab, "#night") == "Night 2 · practice"
  finish_with(tab, "Sun")
  expect text(tab, "#roses, #verdict") == "5 roses | A polite cough."
  expect text(tab, "#recap").ends_with("The row needed Sun, Star, Moon.")
  expect text(tab, "#practice") == "Practice wins no roses. This night earned you 2 roses."
}

test "“Next night” goes round from the last night, and past the spent ones of its own act" {
  tab = open_page("/")
  for link in ["matinee&night=3", "gala&night=1", "gala&night=2", "gala&night=1001"] {
    tab.visit("/?act={link}")
    finish_with(tab, "Sun")
  }

  tab.click("Next night")
  expect text(tab, "[aria-selected=true], #night") == "IV Gala | Night 3"
}

test "“Next night” leads to practice only when the whole act is spent" {
  (from, unspent, next) = each(
    (77, 0, "Night 78 · practice"),
    (1001, 0, "Night 1 · practice"),
    (77, 76, "Night 76"),
    (77, 1001, "Night 1001"),
  )
  tab = open_page("/?act=gala&night={from}")
  pull(tab, "Sun")
  var spent = List<Text>()
  for night in 1..=1001 {
    if night != unspent { spent.push("[[\"gala\",{night}],0]") }
  }

  saved = fetch_save(tab)
  load_save(tab, saved.replace(`"best":[`, `"best":[` + spent.join(",")))
  finish_with(tab, "Sun")
  tab.click("Next night")
  expect text(tab, "#night") == next
}

test "an old save's finished night is spent, and its unfinished one isn't" {
  tab = open_first_save()
  expect text(tab, "#night, #roses, #purse") == "Night 77 | 3 roses | 15 coins"
  tab.click(role(:tab, "I Rehearsal"))
  expect text(tab, "#night, #verdict") == "Night 1 | Bravo!" and tab.count(css(".earned")) == 3
  wait_for_ending()
  tab.click("Next night")
  tab.visit(rehearsal_1)
  expect text(tab, "#night, #roses") == "Night 1 · practice | 3 roses"
}

test "a replay that's under way in an old save is practice" {
  tab = open_page("/")
  load_save(tab, first_save.replace(`"best":[`, `"best":[[["matinee",77],1],`))
  expect text(tab, "#night, #roses, #purse") == "Night 77 · practice | 4 roses | 15 coins"
  tab.click("Take back all pulls")
  finish_with(tab, "Sun, Sun, Star, Moon")
  expect text(tab, "#night, #roses, #verdict") == "Night 77 · practice | 4 roses | Bravo!"
  expect text(tab, "#practice") == "Practice wins no roses. This night earned you 1 rose."
}

test "a link warns before it spends a night, and a no spends nothing" {
  tab = open_page(gala_77)
  peek_after(tab, "Sun")
  tab.click(role(:tab, each("IV Gala", "II Matinee")))
  tab.visit(gala_78)
  expect tab.is_visible(warning)
  (answer, outcome) =
    each(("Play it", "Night 77 · practice | 0 roses"), ("Keep mine", "Night 77 | 3 roses"))
  tab.click(answer)
  tab.visit(gala_77)
  finish_with(tab, gala_77_answer)
  expect text(tab, "#night, #roses") == outcome
}

test "giving up a night before any peek, or giving up practice, costs nothing" {
  set_time_limit(120s)
  tab = open_page(gala_77)
  pull(tab, "Sun")
  tie(tab, "Sun", "1 to 3")
  tab.visit(gala_78)
  expect tab.is_visible(plain_question)
  tab.click("Play it")
  tab.visit(gala_77)
  finish_with(tab, gala_77_answer)
  expect text(tab, "#night, #roses") == "Night 77 | 3 roses"

  tab.click("Next night")
  tab.visit(gala_77)
  peek_after(tab, "Sun")
  tab.visit(gala_78)
  expect tab.is_visible(plain_question)
  tab.click("Play it")
  expect text(tab, "#night, #roses") == "Night 78 | 3 roses"
}

test "a yes that was given with no warning doesn't spend a night that another tab has peeked at" {
  (first, second) = (open_page(gala_77), open_page("/"))
  pull(first, "Sun")
  first.visit(gala_78)
  expect first.is_visible(plain_question)
  second.click("Peek")
  wait(1s)
  first.click("Play it")
  expect first.is_visible(warning)
  (answer, outcome) = each(("Keep mine", "Night 77 | 19 coins"), ("Play it", "Night 78 | 20 coins"))

  // The question has come back under the pointer, where a quick second click wouldn't count.
  wait_out_last_tap()
  first.click(answer)
  expect text(first, "#night, #purse") == outcome
}

test "in practice, “How to play” promises no rose, and the prompter asks for none" {
  rule = "Only a night's first playing counts: once you've raised its curtain, or given it up after a peek, it comes back as practice."
  tab = open_page(gala_77)
  finish_with(tab, "Sun")
  tab.click("How to play")
  expect tab.is_visible(rule) and tab.is_visible("Tonight's roses")
  expect text(tab, ".help ul li")
    == "Set the row | Use 18 peeks or fewer | Finish in 6 pulls, unprompted"

  tab.visit(gala_78)
  tab.visit(gala_77)
  expect text(tab, "#prompt") == "Stuck? The prompter can talk you through it."
  tab.click("How to play")
  expect tab.is_visible(rule) and not tab.is_visible("Tonight's roses")
  expect text(tab, ".help ul li") == ""
  expect tab.is_visible("Practice wins no roses. This night earned you 0 roses.")
}

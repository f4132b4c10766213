import test_tabs { BrowserTab, css, role }
import ../playing {
  gala_77, gala_77_answer, label, open_page, peek_after, pull, text, tie, tie_gala_77,
}

with test_tabs

fn between(sentence: Str, before: Str, after: Str) -> Text? {
  (inside, some(_)) = (try sentence.cut_text(before).1).cut_text(after) else return none
  inside
}

// Does what the prompter's words say, and returns false if they're not about a peek or a thread.
fn follow_prompt(tab: BrowserTab) -> Bool {
  prompt = text(tab, "#prompt").replace("So tie", "Tie")
  if between(prompt, "Pull ", " and then peek") is some(ropes) {
    peek_after(tab, ropes)
  } else if between(prompt, "to finish ", ".") is some(rope) {
    tab.click("Tie the rest of {rope}")
  } else if between(prompt, "Cut ", "'s") is some(rope)
      and between(prompt, "thread from ", " to") is some(peg) {
    for control in ["{rope} from peg {peg}", "Cut {rope}'s thread"] { tab.click(control) }
  } else if between(prompt, "Tie ", "'s") is some(rope)
      and between(prompt, "thread from ", ".") is some(ends) {
    tie(tab, rope, ends)
  } else {
    return false
  }

  true
}

// Follows the prompter for as long as it talks of peeks and threads, and returns all that it said.
fn follow_prompts(tab: BrowserTab) -> Text {
  var said = ""
  for _ in 0..80 {
    said += text(tab, "#prompt")
    if not follow_prompt(tab) { return said }
  }

  panic("the prompter is going round in a circle")
}

fn expect_bravo(tab: BrowserTab, ropes: Str, roses: Str) {
  pull(tab, ropes)
  expect text(tab, "#news") == "By your notes, this is the row. Raise the curtain!"
  tab.click("Raise the curtain")
  expect text(tab, "#verdict, #roses") == "{roses} | Bravo!"
}

test "a newcomer who does what the prompter says wins all three roses" {
  set_time_limit(120s)
  tab = open_page("/")
  while follow_prompt(tab) {}
  expect text(tab, "#prompt")
    .starts_with("Your notes can make the row in 3 pulls. Begin with Moon, and")
  pull(tab, "Moon, Sun, Star")
  tab.click("Raise the curtain")
  expect text(tab, "#verdict") == "Bravo!"
  expect text(tab, ".earned") == "Set the row | Use 11 peeks or fewer | Finish in 3 pulls"
}

test "after one wrong thread, the prompter still leads to the row" {
  set_time_limit(120s)
  tab = open_page("/")
  tie(tab, "Moon", each("1 to 3", "1 to 7"))
  expect not follow_prompts(tab).contains("Moon's thread from 3 to 1")
  expect text(tab, "#prompt")
    .starts_with("Your notes can make the row in 3 pulls. Begin with Moon,")
  expect tab.count(css(".peeks li")) <= 11
  expect_bravo(tab, "Moon, Sun, Star", "3 roses")
}

test "a wrong thread that no peek clashes with doesn't lose the night" {
  set_time_limit(120s)
  tab = open_page("/?act=rehearsal&night=3")
  tie(tab, "Moon", "5 to 5")
  _ = follow_prompts(tab)
  expect label(tab, ".rope-moon .loom svg").contains("5 to 1")
  expect_bravo(tab, "Sun, Moon, Star", "3 roses")
}

test "a guess that's right is left alone, beside one that's wrong" {
  set_time_limit(120s)
  tab = open_page(gala_77)
  tie(tab, "Sun", "7 to 7")
  tie(tab, "Moon", "1 to 2")
  tab.click("Wake the prompter")
  while follow_prompt(tab) { expect label(tab, ".rope-moon .loom svg").contains("1 to 2") }
  expect tab.count(css(".peeks li")) <= 18
  expect_bravo(tab, gala_77_answer, "2 roses")
}

fn empty_purse_without_star(tab: BrowserTab) {
  // These count in binary, so each is new, and none uses Star.
  for code in 2..22 {
    var ropes = List<Text>(), rest = code
    while rest > 1 {
      ropes.push(if rest % 2 == 0 { "Sun" } else { "Moon" })
      rest /= 2
    }

    peek_after(tab, ropes.join(", "))
  }
}

test "a row that rests on a guess gets a peek, or a warning once the purse is empty" {
  set_time_limit(120s)
  tab = open_page(gala_77)
  tie_gala_77(tab)
  tab.click("Wake the prompter")
  expect text(tab, "#prompt").starts_with("Pull Sun and then peek.")
  empty_purse_without_star(tab)
  expect text(tab, "#purse") == "0 coins"
  expect text(tab, "#prompt").starts_with("There's no more peeking, and the row rests on a guess.")
  expect not follow_prompt(tab)
  expect_bravo(tab, gala_77_answer, "1 rose")
}

test "with an empty purse, the prompter gives what the peeks show, and then says to guess" {
  set_time_limit(120s)
  tab = open_page(gala_77)
  empty_purse_without_star(tab)
  pull(tab, "Star")
  expect text(tab, "#news")
    == "Your purse is empty. Set the row as best you can, and raise the curtain."
  tab.click("Wake the prompter")
  _ = follow_prompts(tab)
  expect text(tab, "#prompt")
    == "There's no more peeking. Guess the missing threads, and see which guesses suit your peeks."
  expect label(tab, ".rope-star .loom svg") == "Star: no threads"
}

test "the prompter points at each control in turn, until it's hushed" {
  tab = open_page("/")
  expect label(tab, ".prompted") == "Pull Sun"
  pull(tab, "Sun")
  expect label(tab, ".prompted") == "Peek"
  pull(tab, "Star")
  expect label(tab, ".prompted") == "Take back a pull"
  tab.click("Take back a pull")
  tab.click("Peek")
  expect label(tab, ".prompted.from") == "Sun from peg 1"
  expect label(tab, ".prompted.to") == "Sun to peg 3"
  tab.click("Hush")
  expect tab.count(css(".prompted")) == 0 and text(tab, "#prompt") == "The prompter is dozing."
}

test "the prompter names a thread to cut, and points at its end and then at “Cut”" {
  tab = open_page("/")
  tie(tab, "Sun", "2 to 3, 4 to 4")
  peek_after(tab, "Sun")
  expect text(tab, "#prompt")
    == "Your peeks and the tags rule out one of your threads. Cut Sun's thread from 2 to 3."
  tab.click("Sun from peg 4")
  expect label(tab, ".prompted") == "Sun from peg 2"
  tab.click("Sun from peg 2")
  expect label(tab, ".prompted") == "Cut Sun's thread"
  tab.click("Cut Sun's thread")
  expect text(tab, "#prompt").ends_with("So tie Sun's thread from 1 to 3.")
}

test "in a later act, the prompter names its price and then helps" {
  tab = open_page("/?act=gala&night=1")
  expect text(tab, "#prompt").ends_with("it will cost you a rose.")
  tab.click("Wake the prompter")
  for _ in 0..4 { expect follow_prompt(tab) }
  expect text(tab, ".standing") == "noted | noted"
}

fn hides_the_focus(tab: BrowserTab) -> Bool {
  if tab.count(css("button:focus:not(aside *), summary:focus")) == 0 { return false }
  (focused, box) = (tab.bounding_box(css(":focus")), tab.bounding_box(css("aside.speaking")))
  box.overlaps(focused) and box.y < focused.y + focused.height / 2.0 < box.y + box.height
}

test "on a laptop that's zoomed in, the prompter doesn't hide the rope that has the focus" {
  set_time_limit(120s)
  tab = open_page("/")
  tab.resize(640, 400)
  tab.press_in("How to play", "tab")
  while not tab.is_focused("Pull Sun") { tab.press("tab") }
  expect not hides_the_focus(tab)
}

test "in any small window, the prompter hides no control that Tab stops at, going either way" {
  set_time_limit(5m)
  (width, height) = each((390, 800), (640, 400), (320, 256), (850, 400))
  tab = open_page("/")
  tab.resize(width, height)
  tab.focus("Mute")
  for (key, last) in [("tab", "Work backward"), ("shift+tab", role(:button, "Mute"))] {
    while not tab.is_focused(last) {
      tab.press(key)
      expect not hides_the_focus(tab)
    }
  }
}

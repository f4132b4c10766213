// These tests measure where things are drawn, since a drawing could be wrong while its label is
// right.
import test_tabs { BrowserTab, css, wait }
import ../playing { open_page, peek_after, pull, raise_anyway, tie }
import ../rules/ropes { Rope }
import ../touching { middle }

with test_tabs

// Lists, from left to right, the names of the elements that match `prefix` followed by a name.
fn left_to_right(tab: BrowserTab, prefix: Str, choices: [Text]) -> Text {
  var found = List<(F64, Text)>()
  for name in choices {
    target = css("{prefix}{name}")
    if tab.count(target) == 0 { continue }
    for box in tab.bounding_boxes(target) { found.push((box.x, copy name)) }
  }

  found.sorted_by(item => item.0).map(item => item.1).join(" ")
}

fn masks_in(tab: BrowserTab, selector: Str) -> Text {
  left_to_right(tab, "{selector} .face.mask-", Mask.all.map(mask => "{mask.name}"))
}

fn ropes_in(tab: BrowserTab, selector: Str) -> Text {
  left_to_right(tab, "{selector} .rope-", Rope.all.map(rope => "{rope.name}"))
}

test "the request, the tear, the peeks and the final row are drawn as they are" {
  set_time_limit(120s)
  tab = open_page("/")
  expect masks_in(tab, "#request") == "love fright rage joy mischief grief slumber"
  peek_after(tab, "Star, Sun, Moon")
  wait(1s)
  (hole, medal) = (tab.bounding_box(css("#tear .hole")), tab.bounding_box(css(".medal", text: "3")))
  expect (middle(hole).x - middle(medal).x).abs() < 2.0
  expect ropes_in(tab, ".peeks") == "star sun moon" and masks_in(tab, ".peeks") == "fright"
  pull(tab, "Moon, Sun")
  expect ropes_in(tab, "#pulls") == "moon sun"
  raise_anyway(tab)
  expect masks_in(tab, "#on-stage") == "love joy rage fright mischief slumber grief"
}

test "the forecast's rows are drawn as the notes say" {
  set_time_limit(120s)
  tab = open_page("/")
  tie(tab, "Star", "1 to 2, 2 to 3, 3 to 1")
  pull(tab, "Star")
  tab.click("Work backward")
  expect masks_in(tab, "#expected") == "joy rage mischief"
  expect masks_in(tab, "#asked") == "love fright rage joy mischief grief slumber"
  expect masks_in(tab, "#before-star") == "fright rage love"
}

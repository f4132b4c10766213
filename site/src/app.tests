import test_tabs { css, open_tab }

with test_tabs

test "the page opens on the masks and the request" {
  tab = open_tab("/")
  expect tab.attribute(css("#on-stage"), "aria-label")
    == "On stage: Rage, Mischief, Joy, Fright, Grief, Slumber, Love"
  expect tab.attribute(css("#request"), "aria-label")
    == "Requested: Love, Fright, Rage, Joy, Mischief, Grief, Slumber"
}

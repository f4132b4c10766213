// A question can open under the finger that asked for it.
import test_tabs { BoundingBox, BrowserTab, role, wait }
import ./playing { gala_77, peek_after, pull, text, wait_out_last_tap }
import ./saves { fetch_save }
import ./touching { Spot, click_at, middle, open_phone, tap_at }

with test_tabs

test "a second tap on a night in the playbill doesn't spend the night on stage" {
  set_time_limit(120s)
  tab = open_phone(gala_77, 390, 800)
  peek_after(tab, "Sun")
  tab.click(role(:button, "Playbill"))
  wait_out_last_tap()
  line = tab.bounding_box("Night 79, not played")
  spot = Spot { x: line.x + line.width - 30.0, y: line.y + line.height / 2.0 }
  tap_at(tab, spot)
  wait(each(400ms, 600ms, 900ms))
  expect tab.bounding_box("Play it")
    .overlaps(BoundingBox { x: spot.x, y: spot.y, width: 1.0, height: 1.0 })
  tap_at(tab, spot)
  expect text(tab, "#night, #purse, dialog h2")
    == "Night 77 | 19 coins | Play night 79 of the Gala?"
  wait_out_last_tap()
  tap_at(tab, spot)
  expect text(tab, "#night, #purse, dialog h2") == "Night 79 | 20 coins"
}

table Asking | control: Str           | yes: Str {
  curtain    | "Raise the curtain"    | "Raise it anyway"
  start_over | "Start over"           | "Yes, start over"
  playbill   | "Night 79, not played" | "Play it"
}

fn open_peeked() -> BrowserTab {
  tab = open_phone(gala_77, 390, 800)
  peek_after(tab, "Sun")
  pull(tab, "Moon")
  tab
}

fn show_control(tab: BrowserTab, asking: Asking) {
  if asking == :playbill { tab.click(role(:button, "Playbill")) }
  wait_out_last_tap()
}

// Scrolls the control to where its question's yes will open, and returns a spot that's on both.
fn line_up(tab: BrowserTab, asking: Asking) -> Spot {
  show_control(tab, asking)
  tab.click(asking.control)
  wait_out_last_tap()
  spot = middle(tab.bounding_box(asking.yes))
  tab.press("escape")
  show_control(tab, asking)
  tab.scroll_by(asking.control, 0, middle(tab.bounding_box(asking.control)).y - spot.y)
  wait_out_last_tap()
  spot
}

test "no question takes a tap or a click on the same spot within a second, however many come" {
  set_time_limit(5m)
  (asking, is_finger) = (each(Asking.all), each(true, false))
  tab = open_peeked()
  spot = line_up(tab, asking)
  before = fetch_save(tab)

  // A finger never lands on quite the same pixel.
  for (gap, slip) in [(0ms, 0.0), (400ms, 8.0), (950ms, -8.0), (700ms, 0.0)] {
    wait(gap)
    near = Spot { x: spot.x + slip, y: spot.y - slip }
    if is_finger { tap_at(tab, near) } else { click_at(tab, near) }
    expect tab.is_visible(asking.yes) and fetch_save(tab) == before
  }

  wait(1050ms)
  if is_finger { tap_at(tab, spot) } else { click_at(tab, spot) }
  expect not tab.is_visible(asking.yes) and fetch_save(tab) != before
}

test "a second tap on a link doesn't answer its question" {
  set_time_limit(120s)
  tab = open_peeked()
  tab.visit("/?act=gala&night=79")
  wait(each(0ms, 900ms))
  tab.tap("Play it")
  expect text(tab, "#night, dialog h2") == "Night 77 | Play night 79 of the Gala?"
  wait_out_last_tap()
  tab.tap("Play it")
  expect text(tab, "#night, dialog h2") == "Night 79"
}

test "a key, or a tap on another spot, answers at once" {
  set_time_limit(120s)
  tab = open_peeked()
  spot = line_up(tab, :start_over)
  if each(true, false) {
    for _ in 0..2 {
      tap_at(tab, spot)
      wait(600ms)
    }

    tab.press_in("Yes, start over", "enter")
  } else {
    tab.scroll_by("Start over", 0, 100)
    for control in ["Start over", "Yes, start over"] { tab.tap(control) }
  }

  expect text(tab, "#night, dialog h2") == "Night 77 · practice"
}

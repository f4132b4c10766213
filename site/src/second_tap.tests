// A question can open under the finger that asked for it.
import test_tabs { BoundingBox, BrowserTab, css, role, wait }
import ./playing { gala_77, peek_after, text }
import ./touching { Spot, open_phone, tap_at }

with test_tabs

test "a second tap on a night in the playbill doesn't spend the night on stage" {
  set_time_limit(120s)
  tab = open_phone(gala_77, 390, 800)
  peek_after(tab, "Sun")
  tab.click(role(:button, "Playbill"))
  wait(2s)
  line = tab.bounding_box("Night 79, not played")
  spot = Spot { x: line.x + line.width - 30.0, y: line.y + line.height / 2.0 }
  tap_at(tab, spot)
  wait(each(400ms, 600ms, 900ms))
  expect tab.bounding_box("Play it")
    .overlaps(BoundingBox { x: spot.x, y: spot.y, width: 1.0, height: 1.0 })
  tap_at(tab, spot)
  expect text(tab, "#night, #purse, dialog h2")
    == "Night 77 | 19 coins | Play night 79 of the Gala?"
  wait(2s)
  tap_at(tab, spot)
  expect text(tab, "#night, #purse, dialog h2") == "Night 79 | 20 coins"
}

// Steps that the tests of a touch screen share.
import test_tabs { BoundingBox, BrowserTab, css, open_blank_tab }

// A point on the screen, which stays where it is when the page scrolls or changes.
pub data Spot { x: F64, y: F64 }

pub fn open_phone(address: Str, width: Int, height: Int) -> BrowserTab {
  tab = open_blank_tab()
  tab.add_touch_screen()
  tab.resize(width, height)
  tab.visit(address)
  tab.store(:local, "muted", "true")
  tab
}

pub fn middle(box: BoundingBox) -> Spot {
  Spot { x: box.x + box.width / 2.0, y: box.y + box.height / 2.0 }
}

pub fn scrolled(tab: BrowserTab) -> F64 { -tab.bounding_box(css("html")).y }

// These two press whatever is there.
pub fn tap_at(tab: BrowserTab, spot: Spot) {
  (layer, x, y) = on_top_layer(tab, spot)
  tab.finger_down(layer, x, y)
  tab.finger_up()
}

pub fn click_at(tab: BrowserTab, spot: Spot) {
  (layer, x, y) = on_top_layer(tab, spot)
  tab.point_at(layer, x, y)
  tab.pointer_down()
  tab.pointer_up()
}

fn on_top_layer(tab: BrowserTab, spot: Spot) -> (Text, F64, F64) {
  layer = css(if tab.count(css("dialog")) > 0 { "dialog" } else { "html" })
  box = tab.bounding_box(layer)
  (layer, spot.x - box.x, spot.y - box.y)
}

pub fn count_in_view(tab: BrowserTab, target: Str, height: Int) -> Int {
  tab.bounding_boxes(target).count(box => box.y >= 0.0 and box.y + box.height <= F64(height))
}

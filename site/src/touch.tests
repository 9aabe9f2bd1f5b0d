// Scrolling and dragging with a finger, on a phone.
import test_tabs { BrowserTab, css, open_blank_tab, open_tab }

with test_tabs

fn open_phone() -> BrowserTab {
  tab = open_blank_tab()
  tab.add_touch_screen()
  tab.resize(390, 800)
  tab.visit("/")
  tab
}

// Puts a finger on the target, this fraction of the way along it, and moves it by `by` pixels.
// Returns how far the page scrolled.
fn swipe(tab: BrowserTab, target: Str, along: F64, by: (F64, F64)) -> F64 {
  // This leaves room for the finger above and below.
  tab.hover(target)
  tab.scroll_by(target, 0.0, tab.bounding_box(target).y - 500.0)

  box = tab.bounding_box(target)
  (x, y) = (box.width * along, box.height / 2.0)
  tab.finger_down(target, x, y)
  before = tab.bounding_box(css(".panel")).y
  tab.finger_move(target, x + by.0, y + by.1)
  tab.finger_up()
  before - tab.bounding_box(css(".panel")).y
}

fn expect_height(tab: BrowserTab, slider: Str, height: Str) {
  expect tab.value(slider) == height
  expect tab.texts(css(".slider:has([aria-label='{slider}']) output")) == ["{height} mm"]
}

test "a scroll that starts on the armrests' slider leaves them as they were" {
  set_time_limit(120s)
  (tab, other) = (open_phone(), open_tab("/"))

  // The knob is in the middle.
  expect swipe(tab, "Armrest height", each(0.93, 0.5), (0.0, -150.0)) > 50.0
  expect_height(tab, "Armrest height", "270")
  expect_height(other, "Armrest height", "270")
  tab.reload()
  expect_height(tab, "Armrest height", "270")
}

test "a scroll that starts on the footplates' slider leaves them as they were" {
  set_time_limit(120s)
  tab = open_phone()
  tab.tap("Footrests: Swing-away plates")
  expect swipe(tab, "Footplate height", 0.93, (0.0, 150.0)) < -50.0
  expect_height(tab, "Footplate height", "70")
}

test "a finger that drags the knob sideways sets a slider" {
  set_time_limit(120s)
  tab = open_phone()
  expect swipe(tab, "Armrest height", 0.5, (175.0, 0.0)) == 0.0
  expect_height(tab, "Armrest height", "360")
  tab.reload()
  expect_height(tab, "Armrest height", "360")
}

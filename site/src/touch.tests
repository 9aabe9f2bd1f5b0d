// Scrolling and dragging with a finger, on a phone.
import test_tabs { BoundingBox, BrowserTab, css, open_blank_tab, open_tab }

with test_tabs

const page = css(".app")

fn open_phone() -> BrowserTab {
  tab = open_blank_tab()
  tab.add_touch_screen()
  tab.resize(390, 800)
  tab.visit("/")
  tab
}

// This leaves room for a finger above and below.
fn bring_into_reach(tab: BrowserTab, target: Str) {
  tab.hover(target)
  tab.scroll_by(target, 0.0, tab.bounding_box(target).y - 500.0)
}

// Puts a finger on the target, this fraction of the way along it, and moves it by `by` pixels.
// Returns how far the page scrolled.
fn swipe(tab: BrowserTab, target: Str, along: F64, by: (F64, F64)) -> F64 {
  bring_into_reach(tab, target)
  box = tab.bounding_box(target)
  (x, y) = (box.width * along, box.height / 2.0)
  tab.finger_down(target, x, y)
  before = tab.bounding_box(css(".panel")).y
  tab.finger_move(target, x + by.0, y + by.1)
  tab.finger_up()
  before - tab.bounding_box(css(".panel")).y
}

fn expect_height(tab: BrowserTab, slider: Str, height: Str) {
  expect tab.value(slider) == height
  expect tab.texts(css(".slider:has([aria-label='{slider}']) output")) == ["{height} mm"]
}

test "a scroll that starts on the armrests' slider leaves them as they were" {
  set_time_limit(120s)
  (tab, other) = (open_phone(), open_tab("/"))

  // The knob is in the middle.
  expect swipe(tab, "Armrest height", each(0.93, 0.5), (0.0, -150.0)) > 50.0
  expect_height(tab, "Armrest height", "270")
  expect_height(other, "Armrest height", "270")
  tab.reload()
  expect_height(tab, "Armrest height", "270")
}

test "a scroll that starts on the footplates' slider leaves them as they were" {
  set_time_limit(120s)
  tab = open_phone()
  tab.tap("Footrests: Swing-away plates")
  expect swipe(tab, "Footplate height", 0.93, (0.0, 150.0)) < -50.0
  expect_height(tab, "Footplate height", "70")
}

test "a finger that drags the knob sideways sets a slider" {
  set_time_limit(120s)
  tab = open_phone()
  expect swipe(tab, "Armrest height", 0.5, (175.0, 0.0)) == 0.0
  expect_height(tab, "Armrest height", "360")
  tab.reload()
  expect_height(tab, "Armrest height", "360")
}

// Where these elements are, measured from the top of the page.
fn boxes_on_page(tab: BrowserTab, selector: Str) -> List<BoundingBox> {
  top = tab.bounding_box(page).y
  tab.bounding_boxes(css(selector)).map(box => BoundingBox { ..box, y: box.y - top })
}

// Moves a finger from this fraction of the way along the box, through each of these offsets.
// Expects that nothing is saved, even for a moment, and returns whether the page scrolled.
fn scrolls(tab: BrowserTab, box: BoundingBox, along: F64, path: [(F64, F64)]) -> Bool {
  (x, y) = (box.x + box.width * along, box.y + box.height / 2.0)
  tab.scroll_by(page, 0.0, y + tab.bounding_box(page).y - 500.0)
  (saved, top) = (tab.stored(:local, "fitting"), tab.bounding_box(page).y)

  // It goes whichever way has room.
  way = if top < -100.0 { 1.0 } else { -1.0 }
  tab.finger_down(page, x, y)
  for (across, down) in path {
    expect tab.stored(:local, "fitting") == saved
    tab.finger_move(page, x + across, y + down * way)
  }

  tab.finger_up()
  expect tab.stored(:local, "fitting") == saved
  tab.bounding_box(page).y != top
}

test "no scroll changes the fitting, whichever control it starts on" {
  set_time_limit(120s)
  tab = open_phone()
  tab.tap("Footrests: Swing-away plates")
  expect tab.stored(:local, "fitting") is not none
  tab.tap(each("Resident", "Home", "Chair", "Supplier list"))

  // The first of each set of options or fields stands for the rest.
  controls = "main :is(input, select, textarea, button):not(label + label *)"
  for box in boxes_on_page(tab, controls).filter(it => it.x + it.width <= 390.0) {
    expect scrolls(tab, box, 0.8, [(0.0, 80.0)])
  }
}

test "nor does one that slants, wobbles at first or turns sideways, anywhere on a slider" {
  set_time_limit(120s)
  tab = open_phone()
  tab.tap("Footrests: Swing-away plates")
  paths: List<List<(F64, F64)>> = [
    [(50.0, 80.0)],
    [(-76.0, 80.0)],
    [(10.0, 0.0), (0.0, 80.0)],
    [(0.0, 40.0), (-90.0, 50.0)],
  ]
  along = each(0.3, 0.52, 0.8)
  for box in boxes_on_page(tab, "[type=range]") {
    for path in paths { expect scrolls(tab, box, along, path) }

    // The browser may scroll for an exact diagonal or not.
    _ = scrolls(tab, box, along, [(-80.0, 80.0)])
  }
}

test "a second finger that lands on a slider during a scroll doesn't move it" {
  set_time_limit(120s)
  (tab, slider) = (open_phone(), "Armrest height")
  bring_into_reach(tab, slider)
  tab.finger_down("Footrests: No footrests", 5.0, 5.0)
  tab.finger_move("Footrests: No footrests", 5.0, 65.0)
  tab.finger_down(slider, 320.0, 8.0, finger: 2)
  tab.finger_up(finger: 2)
  tab.finger_up()
  expect_height(tab, slider, "270")
}

test "the chair follows a finger while it drags, even by one notch or at a slant" {
  set_time_limit(120s)
  (tab, slider) = (open_phone(), "Armrest height")
  bring_into_reach(tab, slider)
  middle = tab.bounding_box(slider).width / 2.0
  tab.finger_down(slider, middle, 8.0)
  tab.finger_move(slider, middle - 19.0, 12.0)
  expect_height(tab, slider, "260")
  tab.finger_move(slider, middle + 38.0, 90.0)
  expect_height(tab, slider, "290")
  tab.finger_up()
  expect_height(tab, slider, "290")
}

test "the keys and the mouse still set a slider, after a scroll too" {
  set_time_limit(120s)
  (tab, slider) = (open_phone(), "Armrest height")
  _ = swipe(tab, slider, 0.93, (0.0, -150.0))
  tab.press_in(slider, "right")
  expect_height(tab, slider, "280")

  // The mouse presses the track, and then drags at a slant.
  _ = swipe(tab, slider, 0.93, (0.0, 150.0))
  tab.point_at(slider, 2.0, 8.0)
  tab.pointer_down()
  expect_height(tab, slider, "180")
  tab.point_at(slider, tab.bounding_box(slider).width / 2.0, 60.0)
  expect_height(tab, slider, "270")
  tab.pointer_up()
  expect_height(tab, slider, "270")
}

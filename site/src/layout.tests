import test_tabs { BoundingBox, BrowserTab, css, open_tab }
import ./helpers { numbers, open_corridor, open_with }
import ./rules/example { example }
import ./rules/helpers as rules { ann_in_a_narrow_seat, every_option }

with test_tabs

test "every step fits a phone" {
  set_time_limit(120s)
  tab = open_tab("/")
  tab.resize(360, 740)
  for step in ["Resident", "Home", "Chair", "Supplier list"] {
    tab.click(step)
    expect not tab.overflows_horizontally(css("html"))
  }
}

fn encloses(outer: BoundingBox, inner: BoundingBox) -> Bool {
  outer.x <= inner.x
    and inner.x + inner.width <= outer.x + outer.width
    and outer.y <= inner.y
    and inner.y + inner.height <= outer.y + outer.height
}

// Expects an option's name and its numbers to be apart, and inside its box. Returns that box.
fn tidy_box(tab: BrowserTab, option: Str) -> BoundingBox {
  label = "label:has([aria-label='{option}'])"
  box = tab.bounding_box(css(label))
  parts = List.filled_by(tab.count(css("{label} > span")), index => {
    tab.bounding_box(css("{label} > span:nth-of-type({index + 1})"))
  })

  for at, part in parts {
    expect encloses(box, part) and not parts[..at].any(it => it.overlaps(part))
  }

  box
}

test "no number covers another, or an option's label, on a phone or a desktop" {
  set_time_limit(120s)

  // A lower frame suits ten more tables, and is too low for ten more beds.
  var fitting = example()
  fitting.places[4].entries[:bed_lowest] = "480"
  for id in 1..=10 {
    fitting.places[10 + id] = fitting.places[1]
    fitting.places[20 + id] = fitting.places[4]
  }

  tab = open_with(fitting)
  tab.resize(each(320, 390, 1280), 800)
  expect numbers(tab, "Frame height: 340 mm") == "+11 −12"
  boxes = every_option().map(it => tidy_box(tab, "{it.part().label}: {it.label()}"))
  for at, box in boxes { expect not boxes[..at].any(it => it.overlaps(box)) }
  expect not tab.overflows_horizontally(css("#panel"))
}

test "a suggestion that's longer than a phone's screen opens at its top" {
  set_time_limit(120s)
  var fitting = ann_in_a_narrow_seat()
  for id in 2..=8 {
    fitting.places[id] = fitting.places[1]
    fitting.places[id].entries[:opening] = "700"
  }

  tab = open_with(fitting)
  tab.resize(360, 740)
  tab.click("Suggest a fit with this cushion")
  dialog = tab.bounding_box(css(".suggestion"))
  expect encloses(dialog, tab.bounding_box(css(".suggestion h2")))
  expect not encloses(dialog, tab.bounding_box("Use this chair"))
  expect not tab.overflows_horizontally(css(".suggestion"))
}

fn expect_readable_plan(tab: BrowserTab, within: Str) {
  frame = tab.bounding_box(css(".plan"))
  labels = List.filled_by(6, at => tab.bounding_box(css(".plan .mark:nth-child({at + 1}) text")))
  for at, label in labels {
    expect encloses(frame, label) and not labels[..at].any(it => it.overlaps(label))

    // Each has two lines.
    expect label.height >= 22.0
  }

  expect not tab.overflows_horizontally(css(within))
}

test "a turn's labels can be read on a phone and on paper, however wide the corridor is" {
  set_time_limit(120s)
  tab = open_corridor(each("500", "1200", "4000"))
  tab.resize(320, 740)
  expect_readable_plan(tab, "html")

  // Once the corridor width loses the focus, the plan is back in its own frame.
  tab.focus("Bedroom door: Clear opening")
  expect_readable_plan(tab, "html")
  tab.click("Supplier list")
  expect_readable_plan(tab, "html")
  tab.resize(718, 1000)
  tab.set_printing(true)
  expect_readable_plan(tab, ".home")
}

const phone = BoundingBox { x: 0.0, y: 0.0, width: 390.0, height: 800.0 }

// Expects the field and this drawing to be whole and apart on the phone, and the other to be off
// it.
fn expect_in_view(tab: BrowserTab, field: Str, drawing: Str, other: Str) {
  (input, frame) = (tab.bounding_box(field), tab.bounding_box(css(drawing)))
  expect tab.is_focused(field) and encloses(phone, input) and encloses(phone, frame)
  expect not frame.overlaps(input) and not phone.overlaps(tab.bounding_box(css(other)))
}

test "on a phone, the drawing from above stays in view while a corridor width has the focus" {
  set_time_limit(120s)
  tab = open_tab("/")
  tab.resize(390, 800)
  tab.click("Home")
  tab.type("Bedroom door: Corridor width", "1100")
  expect_in_view(tab, "Bedroom door: Corridor width", ".turn-drawing", ".drawing")
  expect tab.texts(css(".plan [data-status=concern] text")) == ["49 mm short"]
  expect encloses(tab.bounding_box(css(".turn-drawing")), tab.bounding_box(css(".plan")))
  expect_readable_plan(tab, "html")

  // The form doesn't move under a finger as the drawings change over.
  before = tab.bounding_box("Bedroom door: Clear opening")
  tab.click("Bedroom door: Clear opening")
  expect_in_view(tab, "Bedroom door: Clear opening", ".drawing", ".turn-drawing")
  expect tab.bounding_box("Bedroom door: Clear opening") == before
}

test "each corridor width brings its own door into view, and is never covered by it" {
  set_time_limit(120s)
  var fitting = example()
  fitting.places[3].approach = :turn
  tab = open_with(fitting)
  tab.resize(390, 800)
  tab.click("Home")

  // Going up the form, each field comes in from under the drawing.
  tab.click("Bed: Highest height")
  for door in ["Garden door", "Bedroom door"] {
    tab.click("{door}: Corridor width")
    expect_in_view(tab, "{door}: Corridor width", ".turn-drawing", ".drawing")
    expect tab.attribute(css(".plan"), "aria-label") == "Scale drawing from above: {door}"
  }

  // Another tab can take the field away while it has the focus.
  other = open_tab("/")
  other.click("Home")
  other.type("Bedroom door: Approach", "Straight on")
  expect tab.count(css(".plan")) == 0 and encloses(phone, tab.bounding_box(css(".drawing")))
}

test "on a desktop, a sixth scene is in view, and an eleventh shows that there are more" {
  set_time_limit(120s)
  var fitting = example()
  for _ in 0..6 { _ = fitting.add_place(:door) }

  tab = open_with(fitting)
  tab.resize(1280, 800)
  frame = tab.bounding_box(css(".scenes"))
  scenes = List.filled_by(11, at => tab.bounding_box(css(".scenes > :nth-child({at + 1})")))
  expect scenes[..10].all(it => encloses(frame, it))
  expect frame.overlaps(scenes[10]) and not encloses(frame, scenes[10])
  expect tab.texts(css(".scene-count")) == ["11 scenes in all 1 not usable"]
}

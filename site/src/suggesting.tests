// What the page suggests, and how the dialog shows it.
import test_tabs { BrowserTab, css, open_tab }
import ./helpers { enter, numbers, open_with, verdicts }
import ./rules/helpers as rules { ann_in_a_narrow_seat }

with test_tabs

// Returns the changes that are offered.
fn ask(tab: BrowserTab) -> List<Text> {
  tab.click("Suggest a fit with this cushion")
  tab.texts(css(".changes li"))
}

fn expect_none_better(tab: BrowserTab) {
  expect ask(tab).is_empty() and tab.is_visible("No better chair was found")
  tab.click("Close")
}

test "a suggestion is shown first, and changes nothing until it's accepted" {
  tab = open_tab("/")
  expect ask(tab) == ["Frame height 400 mm → 340 mm"]
  expect tab.texts(css(".outcome li")) == [
    "In the chair 1 concern → Fits", "Dining table Not usable → Usable", "Bedroom door Usable",
    "Garden door 1 unchecked", "Bed Usable",
  ]
  expect tab.texts(css(".suggestion .points p")) == ["None in what was checked."]
  tab.press("escape")
  expect tab.is_checked("Frame height: 400 mm")

  tab.click("Suggest a fit with this cushion")
  tab.click("Use this chair")
  expect tab.is_checked("Frame height: 340 mm") and tab.is_checked("Cushion: Deep air cell")
  expect verdicts(tab) == ["Fits", "Usable", "Usable", "1 unchecked", "Usable"]
  expect tab.is_disabled("No concerns in what's been checked")
}

test "when no chair helps, it says so" {
  tab = open_tab("/")
  tab.click("Frame height: 340 mm")
  enter(tab, "Home", [("Garden door: Threshold", "40")])
  expect_none_better(tab)
}

test "a suggestion takes account of the last place in the home" {
  tab = open_tab("/")
  tab.click("Frame height: 340 mm")
  tab.click("Resident")

  // Then 24 in wheels suit her, and only the new door is against them.
  tab.type("Arm length", "570")
  tab.click("Home")
  tab.click("Add door")
  tab.type("Door: Clear opening", "750")
  tab.type("Door: Threshold", "0")
  tab.type("Door: Approach", "Straight on")
  tab.type("Bedroom door: Corridor width", "1400")
  tab.type("Garden door: Clear opening", "900")
  tab.click("Chair")
  tab.click("Wheels: Cambered 24 in")
  expect verdicts(tab) == ["Fits", "Usable", "Usable", "1 unchecked", "Usable", "Not usable"]

  tab.click("Suggest a fit with this cushion")
  tab.click("Use this chair")
  expect verdicts(tab) == ["Fits", "Usable", "Usable", "1 unchecked", "Usable", "Usable"]
}

test "a suggestion that gives up a door says so" {
  tab = open_with(ann_in_a_narrow_seat())
  expect ask(tab) == ["Seat width 440 mm → 500 mm"]
  expect tab.texts(css(".outcome li"))
    == ["In the chair 2 concerns → Fits", "Door Usable → Not usable"]
  expect tab.texts(css(".suggestion .points li")) == [
    "New Door · Through the opening. There's 6 mm to spare on each side. That's 19 mm short of your 25 mm clearance. Any turn into the doorway has checks of its own.",
  ]
}

test "a concern that's already there isn't marked new, even at a place with the same name" {
  var fitting = ann_in_a_narrow_seat()
  fitting.places[2] = fitting.places[1]
  fitting.places[2].entries[:opening] = "700"
  tab = open_with(fitting)
  tab.click("Suggest a fit with this cushion")
  expect tab.texts(css(".outcome li"))[1..] == ["Door Usable → Not usable", "Door Not usable"]
  expect tab.texts(css(".suggestion .points li")).map(it => copy it.cut('.').0)
    == ["New Door · Through the opening", "Door · Through the opening"]
}

test "an overloaded frame is replaced, though the wider seat is still too narrow" {
  tab = open_tab("/")
  enter(tab, "Resident", [("Weight", "130"), ("Hip width", "490")])
  enter(tab, "Home", [("Garden door: Clear opening", "800"), ("Garden door: Threshold", "0")])
  tab.click("Frame height: 380 mm")
  tab.click("Seat width: 470 mm")
  tab.type("Armrest height", "240")
  expect numbers(tab, "Seat width: 500 mm") == "−1"

  expect ask(tab) == ["Seat width 470 mm → 500 mm"]
  expect tab.texts(css(".suggestion .points li")) == [
    "In the chair · Seat width. The seat is 10 mm wider than the hips. Aim for 20 to 60 mm wider.",
  ]
  tab.click("Use this chair")
  expect verdicts(tab) == ["1 concern", "Usable", "Usable", "Usable", "Usable"]
  expect_none_better(tab)
}

test "an overloaded frame is replaced, though the hips aren't measured" {
  tab = open_tab("/")
  enter(tab, "Resident", [("Weight", "130"), ("Hip width", "")])
  expect ask(tab) == [
    "Seat width 440 mm → 500 mm",
    "Frame height 400 mm → 380 mm",
    "Armrest height 270 mm → 230 mm",
  ]
  expect tab.texts(css(".suggestion .points p")) == ["None in what was checked."]
}

test "the armrests are lowered by one notch, if that gets them under the table" {
  tab = open_tab("/")
  tab.click("Frame height: 340 mm")
  enter(tab, "Resident", [("Elbow height", "199")])
  enter(tab, "Home", [
    ("Table clearance", "110"),
    ("Dining table: Underside height", "715"),
    ("Dining table: Gap between legs", "1000"),
  ])
  expect ask(tab) == ["Armrest height 270 mm → 260 mm"]
  expect tab.texts(css(".outcome li"))[..2]
    == ["In the chair Fits", "Dining table Not usable → Usable"]
}

// Her chair fits and the bed is usable. A lower frame would free her knees at both tables, but
// she'd still be too wide for their legs.
fn open_with_narrow_tables() -> BrowserTab {
  tab = open_tab("/")
  enter(tab, "Resident", [("How they move the chair", "With their hands")])
  tab.click("Home")
  tab.click("Add table")
  enter(tab, "Home", [
    ("Dining table: Underside height", "690"),
    ("Dining table: Gap between legs", "700"),
    ("Bed: Lowest height", "550"),
    ("Bed: Highest height", "550"),
    ("Table: Underside height", "690"),
    ("Table: Top height", "720"),
    ("Table: Gap between legs", "700"),
    ("Table: Free depth", "560"),
  ])
  tab.click("Chair")
  tab.click("Frame height: 460 mm")
  tab.click("Wheels: Self-propel 24 in")
  tab.click("Footrests: Swing-away plates")
  tab.type("Footplate height", "110")
  expect verdicts(tab) == ["Fits", "Not usable", "Usable", "1 unchecked", "Usable", "Not usable"]
  tab
}

test "the bed isn't given up when the chair already fits" {
  expect_none_better(open_with_narrow_tables())
}

test "the bed isn't given up when she can be seated as well without that" {
  tab = open_with_narrow_tables()
  tab.type("Armrest height", "350")
  expect ask(tab) == ["Armrest height 350 mm → 270 mm"]
  tab.click("Use this chair")
  expect verdicts(tab) == ["Fits", "Not usable", "Usable", "1 unchecked", "Usable", "Not usable"]
}

test "the bed is given up to get her feet on the floor" {
  tab = open_tab("/")
  enter(tab, "Home", [("Bed: Lowest height", "470"), ("Bed: Highest height", "470")])
  expect ask(tab) == ["Frame height 400 mm → 340 mm"]
  expect tab.texts(css(".outcome li")) == [
    "In the chair 1 concern → Fits", "Dining table Not usable → Usable", "Bedroom door Usable",
    "Garden door 1 unchecked", "Bed Usable → Not usable",
  ]
}

test "plates that are new are listed with their height, and no height before it" {
  tab = open_tab("/")
  enter(tab, "Resident", [("How they move the chair", "Someone pushes")])
  enter(tab, "Home", [
    ("Bedroom door: Corridor width", "1400"),
    ("Dining table: Underside height", "700"),
    ("Dining table: Top height", "740"),
  ])
  expect ask(tab) == ["Footrests No footrests → Swing-away plates", "Footplate height 50 mm"]
  expect tab.texts(css(".outcome li"))[0] == "In the chair 2 concerns → Fits"
  expect tab.texts(css(".suggestion .points p")) == ["None in what was checked."]
}

test "the armrests go as far as their lowest notch, and no further than their highest" {
  tab = open_tab("/")
  tab.click("Frame height: 340 mm")
  enter(tab, "Resident", [("Elbow height", "80")])
  expect ask(tab) == ["Armrest height 270 mm → 180 mm"]
  expect tab.texts(css(".outcome li"))[0] == "In the chair 1 concern → Fits"
  expect tab.texts(css(".suggestion .points li")) == [
    "Dining table · Height for eating. The top is 229 mm above the elbows. The limit is 120 mm above.",
  ]

  tab.click("Leave it as it is")
  enter(tab, "Resident", [("Elbow height", "400")])
  expect_none_better(tab)
}

test "an open suggestion follows a cushion that's chosen in another tab" {
  (tab, other) = (open_tab("/"), open_tab("/"))
  expect ask(tab) == ["Frame height 400 mm → 340 mm"]
  other.click("Cushion: Standard foam")
  expect tab.texts(css(".changes li")) == ["Armrest height 270 mm → 220 mm"]

  tab.click("Use this chair")
  for either in [tab, other] {
    expect either.is_checked("Cushion: Standard foam")
    expect verdicts(either)[..2] == ["Fits", "Usable"]
  }
}

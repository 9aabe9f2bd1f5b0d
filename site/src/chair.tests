import test_tabs { css, open_tab }
import ./helpers { drawn, enter, figures, finding, open_with, show_scene, verdicts }
import ./rules/helpers as rules { ann_in_a_narrow_seat }

with test_tabs

test "a thinner cushion puts the feet down, and frees the knees" {
  tab = open_tab("/")
  tab.click("Cushion: Standard foam")
  expect drawn(tab, ".side-view .cushion", "height") == "28"
  expect figures(tab) == ["428 mm", "628 mm", "968 mm", "575 mm", "Feet down", "690 mm", "147 mm"]
  expect finding(tab, "elbows").starts_with("The armrests are 42 mm above the elbows.")

  tab.type("Armrest height", "240")
  expect verdicts(tab) == ["Fits", "Usable", "Usable", "1 unchecked", "Usable"]
}

test "an option says what it would do, and then does that" {
  tab = open_tab("/")
  expect tab.attribute("Frame height: 340 mm", "aria-description") == "Removes 2 concerns"
  expect tab.attribute("Wheels: Cambered 24 in", "aria-description") == "Adds 2 concerns"
  expect tab.texts(css("label:has([aria-label='Frame height: 340 mm']) .effect")) == ["−2"]

  // They're too wide for the garden door, and need 1201 mm to turn out of the bedroom.
  tab.click("Wheels: Cambered 24 in")
  expect verdicts(tab)
    == ["1 concern", "Not usable", "Not usable", "Not usable, 1 unchecked", "Usable"]
}

test "footplates that are set too high push the knees into the table" {
  tab = open_tab("/")
  enter(tab, "Resident", [("How they move the chair", "With their hands")])
  expect not tab.is_visible("Footplate height")
  tab.click("Footrests: Swing-away plates")
  tab.type(css("[aria-label='Footplate height']"), "100")
  show_scene(tab, "Dining table")
  expect finding(tab, "knees").starts_with("The knees are 55 mm above the underside.")
  expect drawn(tab, ".plate", "y") == "84"
}

test "the chair is still there after a reload, and in another tab" {
  (tab, other) = (open_tab("/"), open_tab("/"))
  tab.click("Seat width: 470 mm")
  other.click("Cushion: Gel and foam")
  tab.reload()
  expect tab.is_checked("Seat width: 470 mm") and tab.is_checked("Cushion: Gel and foam")
  expect other.is_checked("Seat width: 470 mm")
}

test "a suggestion is shown first, and changes nothing until it's accepted" {
  tab = open_tab("/")
  tab.click("Suggest a fit with this cushion")
  expect tab.texts(css(".changes li")) == ["Frame height 400 mm → 340 mm"]
  expect tab.texts(css(".outcome li")) == [
    "In the chair 1 concern → Fits", "Dining table Not usable → Usable", "Bedroom door Usable",
    "Garden door 1 unchecked", "Bed Usable",
  ]
  expect tab.texts(css(".suggestion .points p")) == ["None in what was checked."]
  tab.press("escape")
  expect tab.is_checked("Frame height: 400 mm")

  tab.click("Suggest a fit with this cushion")
  tab.click("Use this chair")
  expect tab.is_checked("Frame height: 340 mm") and tab.is_checked("Cushion: Deep air cell")
  expect verdicts(tab) == ["Fits", "Usable", "Usable", "1 unchecked", "Usable"]
  expect tab.is_disabled("No concerns in what's been checked")
}

test "when no chair helps, it says so" {
  tab = open_tab("/")
  tab.click("Frame height: 340 mm")
  enter(tab, "Home", [("Garden door: Threshold", "40")])
  tab.click("Suggest a fit with this cushion")
  expect tab.is_visible("No better chair was found")
}

test "each cushion is listed at its thickness under this sitter" {
  tab = open_tab("/")
  expect tab.texts(css(".options small"))[..5] == [
    "25 mm thick, 14 mm when sat on",
    "50 mm thick, 28 mm when sat on",
    "65 mm thick, 47 mm when sat on",
    "80 mm thick, 57 mm when sat on",
    "100 mm thick, 71 mm when sat on",
  ]
}

test "a suggestion takes account of the last place in the home" {
  tab = open_tab("/")
  tab.click("Frame height: 340 mm")
  tab.click("Resident")

  // Then 24 in wheels suit her, and only the new door is against them.
  tab.type("Arm length", "570")
  tab.click("Home")
  tab.click("Add door")
  tab.type("Door: Clear opening", "750")
  tab.type("Door: Threshold", "0")
  tab.type("Door: Approach", "Straight on")
  tab.type("Bedroom door: Corridor width", "1400")
  tab.type("Garden door: Clear opening", "900")
  tab.click("Chair")
  tab.click("Wheels: Cambered 24 in")
  expect verdicts(tab) == ["Fits", "Usable", "Usable", "1 unchecked", "Usable", "Not usable"]

  tab.click("Suggest a fit with this cushion")
  tab.click("Use this chair")
  expect verdicts(tab) == ["Fits", "Usable", "Usable", "1 unchecked", "Usable", "Usable"]
}

test "a suggestion that gives up a door says so" {
  tab = open_with(ann_in_a_narrow_seat())
  tab.click("Suggest a fit with this cushion")
  expect tab.texts(css(".changes li")) == ["Seat width 440 mm → 500 mm"]
  expect tab.texts(css(".outcome li"))
    == ["In the chair 2 concerns → Fits", "Door Usable → Not usable"]
  expect tab.texts(css(".suggestion .points li")) == [
    "New Door · Through the opening. There's 6 mm to spare on each side. That's 19 mm short of your 25 mm clearance. Any turn into the doorway has checks of its own.",
  ]
}

test "a concern that's already there isn't marked new, even at a place with the same name" {
  var fitting = ann_in_a_narrow_seat()
  fitting.places[2] = fitting.places[1]
  fitting.places[2].entries[:opening] = "700"
  tab = open_with(fitting)
  tab.click("Suggest a fit with this cushion")
  expect tab.texts(css(".outcome li"))[1..] == ["Door Usable → Not usable", "Door Not usable"]
  expect tab.texts(css(".suggestion .points li")).map(it => copy it.cut('.').0)
    == ["New Door · Through the opening", "Door · Through the opening"]
}

test "each slider runs from its lowest notch to its highest" {
  tab = open_tab("/")
  tab.click("Footrests: Swing-away plates")
  readouts = css(".slider :is(output, small:last-child)")
  for slider in ["Armrest height", "Footplate height"] { tab.press_in(slider, "home") }
  expect tab.texts(readouts) == [
    "180 mm",
    "Above the frame, so 580 mm from the floor",
    "50 mm",
    "From the floor, so 350 mm below the frame",
  ]

  for slider in ["Armrest height", "Footplate height"] { tab.press_in(slider, "end") }
  expect tab.texts(readouts) == [
    "360 mm",
    "Above the frame, so 760 mm from the floor",
    "200 mm",
    "From the floor, so 200 mm below the frame",
  ]
}

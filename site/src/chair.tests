// What choosing a part does to the figure, its checks and what's saved. What's said beside an
// option is tested in options.tests, and a suggestion in suggesting.tests.
import test_tabs { css, open_tab }
import ./helpers { drawn, enter, figures, finding, show_scene, verdicts }

with test_tabs

test "a thinner cushion puts the feet down, and frees the knees" {
  tab = open_tab("/")
  tab.click("Cushion: Standard foam")
  expect drawn(tab, ".side-view .cushion", "height") == "28"
  expect figures(tab) == ["428 mm", "628 mm", "968 mm", "575 mm", "Feet down", "690 mm", "147 mm"]
  expect finding(tab, "elbows").starts_with("The armrests are 42 mm above the elbows.")

  tab.type("Armrest height", "240")
  expect verdicts(tab) == ["Fits", "Usable", "Usable", "1 unchecked", "Usable"]
}

test "footplates that are set too high push the knees into the table" {
  tab = open_tab("/")
  enter(tab, "Resident", [("How they move the chair", "With their hands")])
  expect not tab.is_visible("Footplate height")
  tab.click("Footrests: Swing-away plates")
  tab.type(css("[aria-label='Footplate height']"), "100")
  show_scene(tab, "Dining table")
  expect finding(tab, "knees").starts_with("The knees are 55 mm above the underside.")
  expect drawn(tab, ".plate", "y") == "84"
}

test "the chair is still there after a reload, and in another tab" {
  (tab, other) = (open_tab("/"), open_tab("/"))
  tab.click("Seat width: 470 mm")
  other.click("Cushion: Gel and foam")
  tab.reload()
  expect tab.is_checked("Seat width: 470 mm") and tab.is_checked("Cushion: Gel and foam")
  expect other.is_checked("Seat width: 470 mm")
}

test "each slider runs from its lowest notch to its highest" {
  tab = open_tab("/")
  tab.click("Footrests: Swing-away plates")
  readouts = css(".slider :is(output, small:last-child)")
  for slider in ["Armrest height", "Footplate height"] { tab.press_in(slider, "home") }
  expect tab.texts(readouts) == [
    "180 mm",
    "Above the frame, so 580 mm from the floor",
    "50 mm",
    "From the floor, so 350 mm below the frame",
  ]

  for slider in ["Armrest height", "Footplate height"] { tab.press_in(slider, "end") }
  expect tab.texts(readouts) == [
    "360 mm",
    "Above the frame, so 760 mm from the floor",
    "200 mm",
    "From the floor, so 200 mm below the frame",
  ]
}

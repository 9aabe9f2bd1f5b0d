// Someone who pushes with their feet swings their plates aside.
import test_tabs { BrowserTab, css, open_tab }
import ./helpers { copy_text, drawn, enter, finding, show_scene, verdicts }

with test_tabs

// Margaret pushes with her hands and feet. On this frame her soles would hang 19 mm below the
// floor.
fn open_with_plates() -> BrowserTab {
  tab = open_tab("/")
  tab.click("Frame height: 340 mm")
  tab.click("Footrests: Swing-away plates")
  tab
}

fn set_plates(tab: BrowserTab, height: Int) {
  tab.type(css("[aria-label='Footplate height']"), "{height}")
}

test "a chair with swing-away plates fits someone whose feet reach the floor" {
  tab = open_with_plates()
  set_plates(tab, each(70, 200))
  expect verdicts(tab) == ["Fits", "Usable", "Usable", "1 unchecked", "Usable"]
  expect finding(tab, "floor")
    .starts_with("The feet rest on the floor, which lifts the knees 19 mm.")
  expect finding(tab, "plates") == ""
  expect finding(tab, "feet_free") == "The footrests swing out of the way."
  expect drawn(tab, ".side-view .shoe", "d").starts_with("M 480 0 h 250")
  expect tab.count(css(".drawing .plate")) == 0

  show_scene(tab, "Dining table")
  expect finding(tab, "knees").starts_with("The knees are 45 mm below the underside.")
}

test "plates that are swung aside don't hold up feet that miss the floor" {
  tab = open_with_plates()
  tab.click("Frame height: 360 mm")
  expect verdicts(tab)[0] == "1 concern"
  expect finding(tab, "floor").starts_with("The feet hang 1 mm above the floor.")
}

test "someone who pushes with their hands has their feet on the plates" {
  tab = open_with_plates()
  enter(tab, "Resident", [("How they move the chair", "With their hands")])
  expect verdicts(tab)[..2] == ["1 concern", "Not usable"]
  expect finding(tab, "plates").contains("which lifts the knees 89 mm.")
  expect tab.count(css(".drawing .plate")) == 3

  show_scene(tab, "Dining table")
  expect finding(tab, "knees").starts_with("The knees are 25 mm above the underside.")
}

test "a fixed footboard is never out of the way" {
  tab = open_with_plates()
  tab.click("Footrests: Fixed footboard")
  expect verdicts(tab) == ["2 concerns", "Not usable", "Usable", "1 unchecked", "Not usable"]
  expect tab.count(css(".drawing .plate")) == 3
}

const aim = "They should touch, and lift the knees by 30 mm at most."

test "with a footboard, the reach to the floor is said as what would happen without it" {
  tab = open_tab("/")
  tab.click("Footrests: Fixed footboard")
  expect tab.texts(css("[data-topic=floor] h3")) == ["Feet to the floor Concern"]
  expect finding(tab, "floor")
    == "Without the footboard, the feet would hang 41 mm above the floor. {aim}"
  expect tab.texts(css(".drawing .mark text")).has("41 mm short without board")

  tab.click("Frame height: 340 mm")
  enter(tab, "Resident", [("Lower leg", "411")])
  expect tab.texts(css("[data-topic=floor] h3")) == ["Feet to the floor Fine"]
  expect finding(tab, "floor")
    == "Without the footboard, the feet would just reach the floor. {aim}"
}

test "feet on a footboard aren't also said to rest on the floor, on the page or the list" {
  tab = open_tab("/")
  tab.click("Footrests: Fixed footboard")
  tab.click("Frame height: 340 mm")
  enter(tab, "Resident", [("Lower leg", "450")])
  floor = "Without the footboard, the feet would rest on the floor, which would lift the knees 39 mm. {aim}"
  plates = "The feet rest on the footplates, which lifts the knees 109 mm. {aim}"
  expect finding(tab, "floor") == floor and finding(tab, "plates") == plates
  expect verdicts(tab)[0] == "3 concerns"

  tab.click("Supplier list")
  expect tab.texts(css(".points[data-status=concern] li"))[..2] == [
    "In the chair · Feet to the floor. {floor}",
    "In the chair · Feet on the footplates. {plates}",
  ]
  expect copy_text(tab).contains(
    "- In the chair, feet to the floor: {floor}\n- In the chair, feet on the footplates: {plates}\n"
  )
}

const remark =
  "The plates are taken as swung aside, to push with the feet, so their height isn't checked."

test "the slider and the list say that the plates are swung aside, which isn't an unchecked point" {
  tab = open_with_plates()
  expect tab.texts(css(".slider small")).has(remark)

  tab.click("Supplier list")
  expect tab.texts(css("tbody td:nth-child(2)"))[7..] == ["Swing-away plates", "70 mm"]
  expect tab.is_visible(remark)
  expect tab.texts(css(".points h3")) == ["Open concerns (0)", "Unchecked (1)"]

  expect copy_text(tab)
    .contains("- Footplate height: 70 mm (From the floor, so 270 mm below the frame)\n\n{remark}")
}

test "plates that are down aren't said to be swung aside" {
  tab = open_with_plates()
  match each("With their hands", "Someone pushes", "Fixed footboard") {
    "Fixed footboard" => tab.click("Footrests: Fixed footboard")
    mobility => enter(tab, "Resident", [("How they move the chair", mobility)])
  }

  expect not tab.is_visible(remark)
  tab.click("Supplier list")
  expect not tab.is_visible(remark)
}

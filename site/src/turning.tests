// The two checks of a turn, at the example's bedroom door.
import test_tabs { BrowserTab, css, open_tab }
import ./helpers { copy_text, enter, finding, numbers, open_corridor, show_scene, verdicts }

with test_tabs

fn turns(tab: BrowserTab) -> List<Text> {
  [finding(tab, "turning_in"), finding(tab, "turning_out")]
}

fn spare(needed: Int, amount: Int) -> Text {
  "The turn needs a corridor of {needed} mm, with your clearance. This one has {amount} mm to spare."
}

fn short(needed: Int, amount: Int) -> Text {
  "The turn needs a corridor of {needed} mm, with your clearance. This one is {amount} mm short."
}

test "the example has room to turn in and out" {
  tab = open_tab("/")
  show_scene(tab, "Bedroom door")
  expect turns(tab) == [spare(1131, 69), spare(1149, 51)] and verdicts(tab)[2] == "Usable"
}

test "a corridor is enough at 1149 mm, and not at 1148" {
  tab = open_corridor("1149")
  expect turns(tab) == [spare(1131, 18), spare(1149, 0)] and verdicts(tab)[2] == "Usable"
  tab.type("Bedroom door: Corridor width", "1148")
  expect turns(tab) == [spare(1131, 17), short(1149, 1)] and verdicts(tab)[2] == "Not usable"
}

test "the clearance counts at both ends" {
  tab = open_corridor("1149")
  tab.type("Door clearance", "26")
  expect turns(tab) == [spare(1133, 16), short(1151, 2)] and verdicts(tab)[2] == "Not usable"
}

test "both turns are on the supplier's list when both are short" {
  tab = open_corridor("1130")
  tab.click("Supplier list")
  expect tab.texts(css(".points[data-status=concern] li"))[2..] == [
    "Bedroom door · Turning in. {short(1131, 1)}",
    "Bedroom door · Turning out. {short(1149, 19)}",
  ]
}

test "the turns are checked even if the opening is too narrow" {
  tab = open_corridor("1200")
  tab.type("Bedroom door: Clear opening", "739")
  expect turns(tab) == [spare(1157, 43), spare(1149, 51)] and verdicts(tab)[2] == "Not usable"
}

test "there's no room for a helper, though there is for the same chair without one" {
  tab = open_corridor("1200")
  tab.click("Chair")
  tab.click("Wheels: Transit 12 in")
  tab.click("Resident")
  tab.type("How they move the chair", "Someone pushes")
  expect turns(tab) == [short(1268, 68), short(1237, 37)] and verdicts(tab)[2] == "Not usable"
  tab.type("How they move the chair", "With their feet")
  expect turns(tab) == [spare(1036, 164), spare(1078, 122)] and verdicts(tab)[2] == "Usable"
}

test "a turn counts in the options' numbers and in a suggestion" {
  tab = open_corridor("1145")
  enter(tab, "Resident", [("Hip width", "385")])
  show_scene(tab, "Bedroom door")
  tab.click("Chair")
  tab.click("Frame height: 340 mm")
  expect verdicts(tab) == ["Fits", "Usable", "Not usable", "1 unchecked", "Usable"]
  expect turns(tab) == [spare(1131, 14), short(1149, 4)]
  expect [380, 410, 470].map(it => numbers(tab, "Seat width: {it} mm")) == ["+1 −1", "−1", "+3"]

  tab.click("Suggest a fit with this cushion")
  expect tab.texts(css(".outcome li"))[2] == "Bedroom door Not usable → Usable"
  expect tab.texts(css(".suggestion .points p")) == ["None in what was checked."]
}

test "a corridor width that's blank or out of range leaves both turns unchecked" {
  tab = open_corridor(each("", "120", "499", "4001"))
  expect verdicts(tab)[2] == "2 unchecked" and turns(tab) == List.filled(2, "Needs corridor width.")
}

test "a turn needs the shoe length, and not the weight" {
  tab = open_corridor("1200")
  enter(tab, "Resident", [("Weight", "")])
  show_scene(tab, "Bedroom door")
  expect verdicts(tab)[2] == "Usable"

  enter(tab, "Resident", [("Shoe length", "")])
  show_scene(tab, "Bedroom door")
  expect verdicts(tab)[2] == "2 unchecked" and turns(tab) == List.filled(2, "Needs shoe length.")
  tab.click("Supplier list")
  expect tab.texts(css(".chair-figures li")).last() == "Length in use Unchecked"
}

test "the page, the list and its copy say what a turn's checks leave out" {
  left_out = "Shunting back and forth may need less room. The door's own swing isn't checked."
  tab = open_corridor("1200")
  expect tab.has_text(css(".stage"), left_out)
  tab.click("Supplier list")
  expect tab.has_text(css(".sheet"), left_out) and copy_text(tab).contains(left_out)
}

// How a door's approach is chosen, saved and opened.
import json
import test_tabs { BrowserTab, css, open_tab }
import ./helpers { copy_text, finding, open_file, show_scene, verdicts }
import ./rules/example { example }

with test_tabs

// The example, as the page saved it before doors had an approach.
const older_example = """
  \{"name":"Margaret","mobility":"both","entries":[["weight","62"],["hip_width","400"],
  ["elbow_width","500"],["thigh_length","480"],["thigh_thickness","145"],["lower_leg","430"],
  ["shoe_length","250"],["elbow_height","200"],["shoulder_height","540"],["arm_length","590"],
  ["table_clearance","20"],["door_clearance","25"]],"places":[[1,\{"kind":"table",
  "name":"Dining table","entries":[["underside","620"],["table_top","720"],["leg_gap","880"],
  ["free_depth","560"]]}],[2,\{"kind":"door","name":"Bedroom door","entries":[["opening","826"],
  ["threshold","0"]]}],[3,\{"kind":"door","name":"Garden door","entries":[["opening","762"]]}],
  [4,\{"kind":"bed","name":"Bed","entries":[["bed_lowest","380"],["bed_highest","780"]]}]],
  "chair":\{"seat_width":440,"seat_depth":440,"frame_height":400,"wheels":"medium",
  "cushion":"air","armrests":"desk","armrest_height":270,"footrests":"without",
  "plate_height":70},"notes":"","is_example":true}
  """

fn approaches(tab: BrowserTab) -> List<Text> {
  tab.click("Home")
  ["Bedroom door", "Garden door"].map(door => tab.value("{door}: Approach"))
}

test "only a door has an approach, and a new one's isn't said" {
  tab = open_tab("/")
  expect approaches(tab) == ["turn", "straight"] and tab.count(css(".place select")) == 2
  tab.click("Add door")
  expect tab.value("Door: Approach") == "not_said" and verdicts(tab)[5] == "4 unchecked"
}

test "an older file or an older browser's storage opens, with no approach said" {
  tab = open_tab("/")
  if each(true, false) {
    open_file(tab, older_example)
  } else {
    tab.store(:local, "fitting", older_example)
    tab.reload()
  }

  expect approaches(tab) == ["not_said", "not_said"]
  expect verdicts(tab) == ["1 concern", "Not usable", "2 unchecked", "3 unchecked", "Usable"]
}

test "a door from an older file can be given a turn, which is saved with it" {
  tab = open_tab("/")
  open_file(tab, older_example)
  tab.click("Home")
  tab.type("Bedroom door: Approach", "With a turn")
  tab.type("Bedroom door: Corridor width", "1148")
  tab.click("Save file")

  other = open_tab("/", browser: "therapist")
  open_file(other, tab.downloads()[0].text())
  expect approaches(other) == ["turn", "not_said"]
  show_scene(other, "Bedroom door")
  expect verdicts(other)[2] == "Not usable"
  expect finding(other, "turning_out").ends_with(" is 1 mm short.")

  other.type("Bedroom door: Approach", "Not said")
  expect verdicts(other)[2] == "2 unchecked"
}

test "a file with an unknown approach is refused" {
  tab = open_tab("/")
  unknown = each(`"sideways"`, `"Turn"`, `""`, "null", "2")
  open_file(tab, json.encode(example()).replace(`"turn"`, unknown))
  expect tab.has_text(css(".toast"), "That isn't a fitting")
  expect approaches(tab) == ["turn", "straight"]
}

test "straight on, the corridor width is hidden and kept, and isn't an unchecked point" {
  tab = open_tab("/")
  tab.click("Home")
  tab.type("Bedroom door: Corridor width", "120")
  tab.type("Bedroom door: Approach", "Straight on")
  expect verdicts(tab)[2] == "Usable" and not tab.is_visible("Bedroom door: Corridor width")
  expect tab.texts(css(".checks h3")) == ["Through the opening Fine", "Over the threshold Fine"]

  tab.click("Supplier list")
  expect tab.texts(css(".points[data-status=unchecked] b")) == ["Garden door · Over the threshold."]
  expect copy_text(tab).contains(
    "Bedroom door: Usable (Approach: Straight on; Clear opening: 826 mm; Threshold: 0 mm)"
  )

  tab.reload()
  tab.click("Home")
  tab.type("Bedroom door: Approach", "With a turn")
  expect tab.value("Bedroom door: Corridor width") == "120" and verdicts(tab)[2] == "2 unchecked"
}

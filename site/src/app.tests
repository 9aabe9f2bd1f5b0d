import test_tabs { css, open_tab }
import ./helpers { copy_text, drawn, figures, finding, show_scene, verdicts }

with test_tabs

test "the first screen marks each place in the example" {
  tab = open_tab("/")
  expect tab.texts(css(".scene-title"))
    == ["In the chair", "Dining table", "Bedroom door", "Garden door", "Bed"]
  expect verdicts(tab) == ["1 concern", "Not usable", "Usable", "1 unchecked", "Usable"]
}

// 62 kg sinks 29 mm into the 100 mm cushion, on a frame of 400 mm.
test "the sitter is drawn and measured on the compressed cushion" {
  tab = open_tab("/")
  expect drawn(tab, ".side-view .cushion", "y") == "400"
  expect drawn(tab, ".side-view .cushion", "height") == "71"
  expect drawn(tab, ".side-view .shoe", "d").starts_with("M 480 41 h 250")
  expect drawn(tab, ".hand", "cy") == "525"
  expect figures(tab) == ["471 mm", "671 mm", "1011 mm", "616 mm", "41 mm", "690 mm", "104 mm"]
  expect tab.texts(css(".checks h3")).first() == "Feet to the floor Concern"
}

test "the table is drawn at its measured size, with the gap over the knees" {
  tab = open_tab("/")
  show_scene(tab, "Dining table")
  expect drawn(tab, ".apron", "y") == "620" and drawn(tab, ".apron", "height") == "100"
  expect drawn(tab, ".thigh", "d") == "M 72 543 L 528 544"
  expect figures(tab) == ["616 mm", "620 mm", "4 mm", "180 mm", "41 mm"]
  expect finding(tab, "knees")
    == "The knees are 4 mm below the underside. That's 16 mm short of your 20 mm clearance."
}

test "a door with a measurement missing is gray, and says what it needs" {
  tab = open_tab("/")
  show_scene(tab, "Bedroom door")
  expect drawn(tab, ".jamb + .jamb", "x") == "413"
  expect tab.count(css(".drawing .guessed-furniture")) == 0

  show_scene(tab, "Garden door")
  expect tab.count(css(".drawing .guessed-furniture")) == 1
  expect figures(tab) == ["762 mm", "690 mm", "36 mm", "Unchecked"]
  expect finding(tab, "threshold") == "Measure the threshold's height, or enter 0 if it's level."
  expect tab.texts(css(".checks h3"))
    == ["Over the threshold Unchecked", "Through the opening Fine"]
}

test "the example in README.md runs as shown" {
  tab = open_tab("/")
  expect finding(tab, "floor").starts_with("The feet hang 41 mm above the floor.")
  expect verdicts(tab)[..2] == ["1 concern", "Not usable"]

  tab.click("Suggest a fit with this cushion")
  expect tab.texts(css(".changes li")) == ["Frame height 400 mm → 340 mm"]
  tab.click("Use this chair")
  expect verdicts(tab) == ["Fits", "Usable", "Usable", "1 unchecked", "Usable"]

  tab.click("Home")
  tab.type("Garden door: Threshold", "10")
  expect verdicts(tab)[3] == "Usable"

  tab.click("Supplier list")
  tab.click("Short list")
  expect copy_text(tab)
    .contains("Open concerns\nNone in what was checked.\n\nUnchecked\nEvery check was made.")
}

test "a tall resident is taken from a blank page to the supplier's list" {
  tab = open_tab("/")
  tab.click("Start your own")
  tab.type("Resident's name", "Tom")
  body = [
    ("Weight", 90), ("Hip width", 440), ("Width across elbows", 560), ("Thigh length", 540),
    ("Thigh thickness", 160), ("Lower leg", 470), ("Shoe length", 300), ("Elbow height", 240),
    ("Shoulder height", 620), ("Arm length", 700),
  ]
  for (label, amount) in body { tab.type(label, "{amount}") }
  tab.click("Next: Home")
  tab.type("Door: Clear opening", "762")
  tab.type("Door: Threshold", "0")
  tab.type("Door: Approach", "Straight on")
  expect verdicts(tab)[2] == "Usable"

  // The seat that fits him is 30 mm wider, and then the door is 4 mm too tight on each side.
  tab.click("Next: Chair")
  tab.click("Seat width: 470 mm")
  tab.click("Next: Supplier list")
  expect tab.is_visible("Wheelchair for Tom")
  expect tab.has_text(
    css(".points[data-status=concern]"),
    "That's 4 mm short of your 25 mm clearance.",
  )
  expect tab.texts(css(".points h3"))[1] == "Unchecked (6)"
}

test "no series of steps breaks the page" {
  set_time_limit(120s)
  open_tab("/").run_random_steps(150)
}

test "each scene lists every one of its checks, with the worst first" {
  tab = open_tab("/")
  expect tab.texts(css(".checks h3")) == [
    "Feet to the floor Concern", "Reach to the wheels Fine", "Seat width Fine", "Seat depth Fine",
    "Armrest height Fine", "Cushion load Fine", "Frame load Fine",
  ]

  tab.click("Home")
  tab.type("Dining table: Free depth", "")
  show_scene(tab, "Dining table")
  expect tab.texts(css(".checks h3")) == [
    "Knees under the table Concern", "Room for the toes Unchecked", "Armrests at the table Fine",
    "Between the table legs Fine", "Height for eating Fine",
  ]

  show_scene(tab, "Bed")
  expect tab.texts(css(".checks h3")) == [
    "Level with the mattress Fine",
    "Armrest out of the way Fine",
    "Footrests out of the way Fine",
  ]
}

// The style sheet takes each color from data-status.
test "a status has its own color and shape, as well as its words" {
  tab = open_tab("/")
  expect tab.texts(css(".scenes .pill[data-status=concern]")) == ["1 concern", "Not usable"]
  expect tab.texts(css(".scenes .pill[data-status=unchecked]")) == ["1 unchecked"]
  expect tab.texts(css(".scenes .pill[data-status=fine]")) == ["Usable", "Usable"]
  expect tab.texts(css(".checks [data-status=concern] h3")) == ["Feet to the floor Concern"]

  show_scene(tab, "Garden door")
  expect tab.texts(css(".checks [data-status=unchecked] h3")) == ["Over the threshold Unchecked"]

  // The dining table, the bedroom door and the garden door have one status each.
  shapes =
    [2, 3, 4].map(it => tab.attribute(css(".scenes [role=tab]:nth-child({it}) .pill path"), "d"))
  expect Set.of(shapes).size == 3
}

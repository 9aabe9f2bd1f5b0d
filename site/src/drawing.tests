// Reads the drawn shapes back, since a picture can be wrong while every label on it is right.
import test_tabs { BrowserTab, css, open_tab }
import ./helpers { drawn, enter, open_corridor, show_scene }

with test_tabs

test "the chair's parts are drawn at their chosen sizes" {
  tab = open_tab("/")
  tab.click("Seat depth: 410 mm")
  tab.click("Seat width: 470 mm")
  expect drawn(tab, ".side-view .cushion", "width") == "410"
  expect drawn(tab, ".front-view .cushion", "width") == "470"

  // The pad is 30 mm thick, and its top is 670 mm from the floor.
  expect drawn(tab, ".armrest", "y") == "640" and drawn(tab, ".armrest", "width") == "250"

  // A line is centered on its path, so the tire's edge is 11 mm further out, and the rim's is 7.
  expect drawn(tab, ".side-view g > .spoke + .tire", "r") == "269"
  expect drawn(tab, ".front-view > g:not([transform]) > .rim", "d") == "M 328 42 L 328 518"
}

test "the shaded strips are the chosen clearances" {
  tab = open_tab("/")
  show_scene(tab, "Dining table")
  expect drawn(tab, ".clearance:first-child", "y") == "600"
  expect drawn(tab, ".clearance + .clearance", "x") == "890"

  show_scene(tab, "Bedroom door")
  expect drawn(tab, ".clearance + .clearance", "x") == "388"
  expect drawn(tab, ".clearance + .clearance", "width") == "25"
}

test "the mattress is drawn as near to the seat as the bed goes" {
  tab = open_tab("/")
  tab.click("Home")
  tab.type("Bed: Highest height", "420")
  expect drawn(tab, ".blanket", "y") == "230" and drawn(tab, ".blanket", "height") == "190"
  expect tab.texts(css(".drawing text"))[..3]
    == ["471 mm seat", "420 mm mattress", "51 mm step to the bed"]
}

test "the cushion is drawn compressed at every piece of furniture" {
  tab = open_tab("/")
  for title in ["Dining table", "Bedroom door", "Bed"] {
    show_scene(tab, title)
    expect drawn(tab, ".cushion", "y") == "400" and drawn(tab, ".cushion", "height") == "71"
  }
}

fn on_plan(tab: BrowserTab, selector: Str, attribute: Str) -> Text {
  tab.attribute(css(".plan {selector}"), attribute) else "absent"
}

test "only a door with a turn is drawn from above, in its scene and on the list" {
  tab = open_tab("/")
  for title in ["In the chair", "Dining table", "Bedroom door", "Garden door", "Bed"] {
    show_scene(tab, title)
    expect tab.is_visible(css(".plan")) == (title == "Bedroom door")
  }

  tab.click("Home")
  tab.click("Add door")
  tab.click("Supplier list")
  expect tab.texts(css(".sheet-place:has(.plan) h4")) == ["Bedroom door Usable"]
}

test "the turn that needs more room is drawn to scale" {
  tab = open_corridor("1200")
  expect tab.is_visible("Turning out, from above")
  expect tab.texts(css(".plan text")) == [
    "1200 mm corridor", "826 mm clear opening", "1149 mm corridor needed", "779 mm front swing",
    "51 mm to spare", "470 mm back swing",
  ]
  expect on_plan(tab, ".floor", "height") == "1200" and on_plan(tab, ".jamb + .jamb", "x") == "413"
  expect on_plan(tab, ".turning", "transform") == "translate(0 -370) rotate(243)"
  expect on_plan(tab, ".swing-front", "d").contains(" A 779 779 ")
  expect on_plan(tab, ".swing-back", "d").contains(" A 470 470 ")
  expect on_plan(tab, ".needed", "d").contains(" -1149 H ")
  expect tab.count(css(".plan :is(.helper, .plate)")) == 0

  enter(tab, "Resident", [("How they move the chair", "Someone pushes")])
  show_scene(tab, "Bedroom door")
  tab.click("Chair")
  tab.click("Footrests: Swing-away plates")
  expect tab.is_visible("Turning in, from above")
  expect tab.count(css(".plan .helper")) == 1 and tab.count(css(".plan .plate")) == 2
}

test "a shortfall of one millimeter is shaded, circled and written" {
  tab = open_corridor("1149")
  expect tab.count(css(".plan :is(.shortfall, .ring)")) == 0
  tab.type("Bedroom door: Corridor width", "1148")
  expect on_plan(tab, ".shortfall", "y") == "-1149" and on_plan(tab, ".shortfall", "height") == "1"
  expect tab.texts(css(".plan [data-status=concern]:has(.ring) text")) == ["1 mm short"]
}

fn gray_parts(tab: BrowserTab) -> List<Text> {
  parts: List<Text> = ["sitter", "walls", "swing-front", "swing-back"]
  parts.filter(part => tab.count(css(".plan .{part}:is(.guessed, .guessed-body .sitter)")) > 0)
}

test "whatever is guessed on the plan is gray, and no width needed is drawn from it" {
  cases: List<(Text, Text, Text)> = [
    ("Home", "Bedroom door: Corridor width", "walls"),
    ("Home", "Bedroom door: Clear opening", "walls"),
    ("Home", "Door clearance", "swing-front swing-back"),
    ("Home", "Bedroom door: Threshold", ""),
    ("Resident", "Shoe length", "sitter swing-front"),
    ("Resident", "Hip width", "sitter swing-front swing-back"),
    ("Resident", "Weight", ""),
  ]
  (step, field, gray) = each(cases)
  tab = open_tab("/")
  tab.click(step)
  tab.type(field, "")
  show_scene(tab, "Bedroom door")
  expect gray_parts(tab).join(" ") == gray
  expect (tab.count(css(".plan .needed")) == 1) == gray.is_empty()
}

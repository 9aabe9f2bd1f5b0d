// Reads the drawn shapes back, since a picture can be wrong while every label on it is right.
import test_tabs { css, open_tab }
import ./helpers { drawn, show_scene }

with test_tabs

test "the chair's parts are drawn at their chosen sizes" {
  tab = open_tab("/")
  tab.click("Seat depth: 410 mm")
  tab.click("Seat width: 470 mm")
  expect drawn(tab, ".side-view .cushion", "width") == "410"
  expect drawn(tab, ".front-view .cushion", "width") == "470"

  // The pad is 30 mm thick, and its top is 670 mm from the floor.
  expect drawn(tab, ".armrest", "y") == "640" and drawn(tab, ".armrest", "width") == "250"

  // A line is centered on its path, so the tire's edge is 11 mm further out, and the rim's is 7.
  expect drawn(tab, ".side-view g > .spoke + .tire", "r") == "269"
  expect drawn(tab, ".front-view > g:not([transform]) > .rim", "d") == "M 328 42 L 328 518"
}

test "the shaded strips are the chosen clearances" {
  tab = open_tab("/")
  show_scene(tab, "Dining table")
  expect drawn(tab, ".clearance:first-child", "y") == "600"
  expect drawn(tab, ".clearance + .clearance", "x") == "890"

  show_scene(tab, "Bedroom door")
  expect drawn(tab, ".clearance + .clearance", "x") == "388"
  expect drawn(tab, ".clearance + .clearance", "width") == "25"
}

test "the mattress is drawn as near to the seat as the bed goes" {
  tab = open_tab("/")
  tab.click("Home")
  tab.type("Bed: Highest height", "420")
  expect drawn(tab, ".blanket", "y") == "230" and drawn(tab, ".blanket", "height") == "190"
  expect tab.texts(css(".drawing text"))[..3]
    == ["471 mm seat", "420 mm mattress", "51 mm step to the bed"]
}

test "the cushion is drawn compressed at every piece of furniture" {
  tab = open_tab("/")
  for title in ["Dining table", "Bedroom door", "Bed"] {
    show_scene(tab, title)
    expect drawn(tab, ".cushion", "y") == "400" and drawn(tab, ".cushion", "height") == "71"
  }
}

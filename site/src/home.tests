import test_tabs { css, open_tab }
import ./helpers { figures, finding, remove_example_places, verdicts }

with test_tabs

// She's 690 mm wide with her hands on the rims, and wants 25 mm on each side.
test "a door is usable at 740 mm, and not at 739" {
  tab = open_tab("/")
  tab.click("Home")
  tab.type("Bedroom door: Clear opening", "740")
  expect verdicts(tab)[2] == "Usable"
  tab.type("Bedroom door: Clear opening", "739")
  expect verdicts(tab)[2] == "Not usable"
  expect figures(tab) == ["739 mm", "690 mm", "24 mm", "0 mm"]
  tab.type("Door clearance", "24")
  expect verdicts(tab)[2] == "Usable"
}

// Her knees are 616 mm from the floor.
test "a table is usable at 636 mm, and not at 635" {
  tab = open_tab("/")
  tab.click("Home")
  tab.type("Dining table: Underside height", "636")
  expect verdicts(tab)[1] == "Usable"
  tab.type("Dining table: Underside height", "635")
  expect verdicts(tab)[1] == "Not usable"
  tab.type("Table clearance", "19")
  expect verdicts(tab)[1] == "Usable"
}

test "a blank clearance isn't taken for zero" {
  tab = open_tab("/")
  tab.click("Home")
  tab.type("Table clearance", "")
  tab.type("Door clearance", "")
  expect verdicts(tab) == ["1 concern", "4 unchecked", "3 unchecked", "2 unchecked", "Usable"]
}

test "a bed's heights that are swapped leave it unchecked" {
  tab = open_tab("/")
  tab.click("Home")
  tab.type("Bed: Lowest height", "550")
  expect finding(tab, "transfer").starts_with("At best, the seat is 79 mm below the mattress.")
  tab.type("Bed: Highest height", "400")
  expect tab.is_visible("This and the highest height are the wrong way round.")
  expect verdicts(tab)[4] == "1 unchecked"
}

test "a new door is unchecked until it has measurements of its own" {
  tab = open_tab("/")
  tab.click("Home")
  tab.click("Add door")
  expect tab.is_focused("Name of Door") and verdicts(tab)[5] == "4 unchecked"
  tab.type("Name of Door", "Lift")
  tab.type("Lift: Clear opening", "900")
  tab.type("Lift: Threshold", "10")
  tab.type("Lift: Approach", "Straight on")
  expect verdicts(tab)[2..] == ["Usable", "1 unchecked", "Usable", "Usable"]
  expect figures(tab) == ["900 mm", "690 mm", "105 mm", "10 mm"]
}

test "removing a place asks first, and goes back to the chair" {
  tab = open_tab("/")
  tab.click("Home")
  tab.click("Remove Bedroom door")
  tab.click("Cancel")
  expect verdicts(tab).size == 5

  tab.click("Remove Bedroom door")
  tab.click("Remove")
  expect tab.texts(css(".scene-title")) == ["In the chair", "Dining table", "Garden door", "Bed"]
  expect tab.texts(css("[aria-selected=true] .scene-title")) == ["In the chair"]
  expect tab.value("Garden door: Clear opening") == "762"
}

test "an empty home says what to do" {
  tab = open_tab("/")
  remove_example_places(tab)
  expect tab.has_text(css(".places"), "There's no furniture to check yet.")
}

test "each card is marked with its own verdict" {
  tab = open_tab("/")
  tab.click("Home")
  expect tab.texts(css(".place header .pill")) == ["Not usable", "Usable", "1 unchecked", "Usable"]
}

test "a late answer doesn't remove a place that was added since the question" {
  (tab, other) = (open_tab("/"), open_tab("/"))
  tab.click("Home")
  tab.click("Remove Bed")

  other.click("Home")
  other.click("Remove Bed")
  other.click("Remove")
  other.click("Add door")
  other.type("Door: Clear opening", "900")

  tab.click("Remove")
  expect other.texts(css(".scene-title")).last() == "Door"
  expect other.value("Door: Clear opening") == "900"
}

test "a late answer doesn't remove a place from another resident's fitting" {
  (tab, other) = (open_tab("/"), open_tab("/"))
  tab.click("Home")
  tab.click("Remove Bedroom door")

  other.click("New")
  other.click("Home")
  other.type("Name of Door", "Lift")

  tab.click("Remove")
  expect other.texts(css(".scene-title")) == ["In the chair", "Table", "Lift", "Bed"]
}

test "the scenes are counted from the sixth, and one that's unchecked isn't counted as unusable" {
  tab = open_tab("/")
  expect tab.count(css(".scene-count")) == 0
  tab.click("Frame height: 340 mm")
  tab.click("Home")
  tab.click("Add bed")
  expect tab.texts(css(".scene-title"))[5] == "Bed 2" and verdicts(tab)[5] == "1 unchecked"
  expect tab.texts(css(".scene-count")) == ["6 scenes in all"]
}

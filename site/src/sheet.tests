import test_tabs { css, open_tab }
import ./helpers { copy_text, enter, open_with, remove_example_places }
import ./rules/example { example }
import ./rules/fitting { Fitting }

with test_tabs

test "the list has the open concerns, and what's unchecked" {
  tab = open_tab("/")
  tab.click("Supplier list")
  expect tab.texts(css(".points h3")) == ["Open concerns (2)", "Unchecked (1)"]
  expect tab.texts(css(".points b")) == [
    "In the chair · Feet to the floor.",
    "Dining table · Knees under the table.",
    "Garden door · Over the threshold.",
  ]
  expect tab.texts(css(".sheet-place h4"))
    == ["Dining table Not usable", "Bedroom door Usable", "Garden door 1 unchecked", "Bed Usable"]
  expect tab.texts(css(".sheet-place b")) == [
    "620 mm", "720 mm", "880 mm", "560 mm", "With a turn", "826 mm", "0 mm", "1200 mm",
    "Straight on", "762 mm", "Unchecked", "380 mm", "780 mm",
  ]
  expect tab.texts(css(".home .halves > ul")) == ["Table clearance 20 mm", "Door clearance 25 mm"]
  expect tab.texts(css(".body-figures li"))[..2] == ["Weight 62 kg", "Hip width 400 mm"]
}

test "the list follows the chair that was chosen" {
  tab = open_tab("/")
  tab.click("Cushion: Gel and foam")
  tab.click("Footrests: Swing-away plates")
  tab.click("Supplier list")
  expect tab.texts(css("tbody td:nth-child(2)")) == [
    "Gel and foam",
    "440 mm",
    "440 mm",
    "400 mm",
    "Self-propel 22 in",
    "Desk length, flip-back",
    "270 mm",
    "Swing-away plates",
    "70 mm",
  ]
  expect tab.is_visible("From the floor, so 330 mm below the frame")
  expect tab.texts(css(".chair-figures b")) == ["447 mm", "592 mm", "647 mm", "690 mm", "950 mm"]
}

test "notes are kept, and copied with the rest" {
  tab = open_tab("/")
  tab.click("Supplier list")
  tab.type("Notes", "Ask about a lap belt.")
  tab.reload()
  tab.click("Supplier list")
  copied = copy_text(tab)
  expect copied.contains("Notes\nAsk about a lap belt.") and copied.contains("16 mm short")
}

test "a blank fitting's list has every check and every measurement as unchecked" {
  tab = open_tab("/")
  tab.click("Start your own")
  tab.click("Supplier list")
  expect tab.texts(css(".points[data-status=unchecked] b")) == [
    "In the chair · Feet on the footplates.",
    "In the chair · Reach to the wheels.",
    "In the chair · Seat width.",
    "In the chair · Seat depth.",
    "In the chair · Armrest height.",
    "In the chair · Cushion load.",
    "In the chair · Frame load.",
    "Table · Knees under the table.",
    "Table · Armrests at the table.",
    "Table · Between the table legs.",
    "Table · Room for the toes.",
    "Table · Height for eating.",
    "Door · Through the opening.",
    "Door · Over the threshold.",
    "Door · Turning in.",
    "Door · Turning out.",
    "Bed · Level with the mattress.",
  ]
  expect tab.texts(css(".body-figures b")) == List.filled(10, "Unchecked")
  expect tab.texts(css(".chair-figures b")) == List.filled(5, "Unchecked")
  var of_places: List<Text> = List.filled(8, "Unchecked")
  of_places.insert(4, "Not said")
  expect tab.texts(css(".sheet-place b")) == of_places
  expect tab.texts(css(".points .muted")) == ["None in what was checked."]
}

test "the list only says that every check was made once it has been" {
  tab = open_tab("/")
  tab.click("Supplier list")
  expect tab.texts(css(".points .muted")).is_empty()

  enter(tab, "Home", [("Garden door: Threshold", "0")])
  expect tab.texts(css(".points .muted")) == ["Every check was made."]
}

test "each place on the list has its own drawing" {
  tab = open_tab("/")
  tab.click("Supplier list")
  expect tab.texts(css(".sheet-place > .picture > g:nth-of-type(2) text"))
    == ["616 mm knees", "826 mm clear opening", "762 mm clear opening", "471 mm seat"]
  expect tab.texts(css(".sheet-place .plan .figure"))
    == ["1200 mm", "826 mm", "1149 mm", "779 mm", "51 mm", "470 mm"]
}

test "a missing measurement is listed as unchecked, even if no check needs it" {
  tab = open_tab("/")
  tab.click("Home")
  tab.type("Garden door: Threshold", "0")
  tab.click("Resident")
  tab.type("How they move the chair", "Someone pushes")
  tab.type("Arm length", "59")
  tab.click("Supplier list")
  expect tab.texts(css(".points[data-status=unchecked] :is(h3, p)"))
    == ["Unchecked (1)", "Resident · Arm length. It's missing, though no check here needs it."]

  expect copy_text(tab).contains("Unchecked\n- Resident, arm length: It's missing")
}

test "the copied text says when no furniture was checked" {
  tab = open_tab("/")
  tab.click("Frame height: 340 mm")
  remove_example_places(tab)
  tab.click("Supplier list")
  copied = copy_text(tab)
  expect copied.contains("Open concerns\nNone in what was checked.")
  expect copied.contains("\n- Door clearance: 25 mm\n\nNo furniture was checked.")
}

test "every remark on the page's list is in the copied text" {
  set_time_limit(120s)
  var fitting = each(example(), Fitting.blank())
  fitting.chair.frame_height = 340
  fitting.notes = "Ask about a lap belt."
  if each(false, true) { fitting.places.clear() }

  tab = open_with(fitting)
  tab.click("Supplier list")
  copied = copy_text(tab)
  remarks = tab.texts(css(".sheet :is(h2, header > p, section > p, small)"))
  expect remarks.size >= 4
  for remark in remarks { expect copied.contains(remark) }
}

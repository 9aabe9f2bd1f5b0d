import test_tabs { BrowserTab, TabStorageArea, css, open_tab }
import ./helpers { copy_text, enter, open_with, remove_example_places }
import ./rules/example { example }

with test_tabs

// The example's short list, once the garden door's threshold has been measured.
fn open_short_list() -> BrowserTab {
  tab = open_tab("/")
  tab.click("Supplier list")
  enter(tab, "Home", [("Garden door: Threshold", "10")])
  tab.click("Short list")
  tab
}

fn choose(tab: BrowserTab, option: Str) {
  tab.click("Chair")
  tab.click(option)
  tab.click("Supplier list")
}

// The heading of each place that's in full, and any line after them.
fn listed(tab: BrowserTab) -> List<Text> { tab.texts(css(".home :is(h4, p)")) }

fn drawings(tab: BrowserTab) -> Int { tab.count(css(".home .picture")) }

const in_short: List<Text> = ["Dining table Not usable", "Usable: Bedroom door, Garden door, Bed"]

const in_full: List<Text> = [
  "Dining table Not usable",
  "Bedroom door Usable",
  "Garden door Usable",
  "Bed Usable",
]

test "the short list gathers the usable places, and changes nothing else" {
  tab = open_short_list()
  expect listed(tab) == in_short and drawings(tab) == 1
  expect tab.texts(css(".sheet-place b")) == ["620 mm", "720 mm", "880 mm", "560 mm"]
  expect tab.texts(css(".points h3")) == ["Open concerns (2)", "Unchecked (0)"]
  expect tab.texts(css(".home .halves > ul")) == ["Table clearance 20 mm", "Door clearance 25 mm"]
  expect tab.count(css(".chair-figures .picture")) == 1

  the_rest = tab.texts(css(".sheet > :not(.home)"))
  tab.click("Short list")
  expect listed(tab) == in_full and drawings(tab) == 5
  expect tab.texts(css(".sheet > :not(.home)")) == the_rest
}

test "the copied text is shortened too" {
  tab = open_short_list()
  short = copy_text(tab)
  tab.click("Short list")
  usable = """
    - Bedroom door: Usable (Approach: With a turn; Clear opening: 826 mm; Threshold: 0 mm; Corridor width: 1200 mm)
    - Garden door: Usable (Approach: Straight on; Clear opening: 762 mm; Threshold: 10 mm)
    - Bed: Usable (Lowest height: 380 mm; Highest height: 780 mm)
    """
  full = copy_text(tab)
  expect full.contains(usable)
  expect short == full.replace(usable, "- Usable: Bedroom door, Garden door, Bed")
}

test "the printed list is shortened too, and has no tick box" {
  tab = open_short_list()
  expect tab.is_visible("Short list")
  tab.set_printing(true)
  expect listed(tab) == in_short and drawings(tab) == 1
  expect not tab.is_visible("Short list")
}

test "the tick stays between steps, and gathered places count as checked furniture" {
  tab = open_short_list()
  choose(tab, "Frame height: 340 mm")
  expect tab.is_checked("Short list") and drawings(tab) == 0
  expect listed(tab) == ["Usable: Dining table, Bedroom door, Garden door, Bed"]
  expect not copy_text(tab).contains("No furniture was checked.")

  remove_example_places(tab)
  tab.click("Supplier list")
  expect listed(tab) == ["No furniture was checked."]
  expect copy_text(tab).contains("\n- Door clearance: 25 mm\n\nNo furniture was checked.")
}

test "a door whose corridor is a millimeter short keeps both of its drawings" {
  tab = open_short_list()
  enter(tab, "Home", [("Bedroom door: Corridor width", "1148")])
  expect listed(tab)
    == ["Dining table Not usable", "Bedroom door Not usable", "Usable: Garden door, Bed"]
  expect drawings(tab) == 3 and tab.count(css(".home .plan")) == 1

  enter(tab, "Home", [("Bedroom door: Corridor width", "1149")])
  expect listed(tab) == in_short and drawings(tab) == 1
}

test "with a concern at every place, there's no gathered line" {
  tab = open_short_list()
  enter(tab, "Home", [("Door clearance", "69")])
  choose(tab, "Armrests: Full length, fixed")
  expect tab.texts(css(".points h3"))[0] == "Open concerns (8)"
  expect listed(tab)
    == ["Dining table", "Bedroom door", "Garden door", "Bed"].map(it => "{it} Not usable")
  expect drawings(tab) == 5 and not copy_text(tab).contains("Usable")
}

test "a place that's unchecked stays in full, and isn't called usable" {
  tab = open_short_list()
  enter(tab, "Home", [("Garden door: Threshold", "")])
  expect listed(tab)
    == ["Dining table Not usable", "Garden door 1 unchecked", "Usable: Bedroom door, Bed"]
  expect tab.texts(css(".sheet-place b"))[4..] == ["Straight on", "762 mm", "Unchecked"]

  enter(tab, "Home", [("Bedroom door: Approach", "Not said")])
  expect listed(tab)[1..] == ["Bedroom door 2 unchecked", "Garden door 1 unchecked", "Usable: Bed"]
}

test "places that share a name, or have none, are each named" {
  tab = open_short_list()
  enter(tab, "Home", [("Name of Garden door", "Bedroom door"), ("Name of Bed", "")])
  expect listed(tab)[1..] == ["Usable: Bedroom door, Bedroom door, Unnamed bed"]
}

test "a line of 43 places isn't cut off on a phone or on paper" {
  set_time_limit(120s)
  var fitting = example(), line = "Usable: Bedroom door, Bedroom door, Unnamed bed"
  fitting.places[3].entries[:threshold] = "10"
  fitting.places[3].name = "Bedroom door"
  fitting.places[4].name = ""
  for number in 1..=40 {
    edit door = fitting.places[fitting.add_place(:door)]
    door.approach = :straight
    door.entries[:opening] = "900"
    door.entries[:threshold] = "0"
    line += if number == 1 { ", Door" } else { ", Door {number}" }
  }

  tab = open_with(fitting)
  tab.click("Supplier list")
  tab.click("Short list")
  expect copy_text(tab).contains("\n- {line}\n")
  for (width, is_printing) in [(320, false), (718, true)] {
    tab.resize(width, 800)
    tab.set_printing(is_printing)
    expect listed(tab) == ["Dining table Not usable", line]
    expect not tab.overflows_horizontally(css(".home"))
    expect not tab.overflows_horizontally(css(".gathered"))
    box = tab.bounding_box(css(".gathered"))
    expect box.height > 80.0 and box.y + box.height <= tab.bounding_box(css(".sheet > small")).y
  }
}

test "the tick is in neither a file nor the browser's storage" {
  tab = open_tab("/")
  tab.click("Supplier list")
  enter(tab, "Home", [("Garden door: Threshold", "10")])
  expect not tab.is_checked("Short list") and listed(tab) == in_full
  stored = everything_stored(tab)
  tab.click("Save file")
  tab.click("Short list")
  tab.click("Save file")
  [unticked, ticked] = tab.downloads() else panic("there should be two downloads")
  expect ticked == unticked and everything_stored(tab) == stored and not stored.is_empty()

  tab.reload()
  tab.click("Supplier list")
  expect not tab.is_checked("Short list") and listed(tab) == in_full
}

fn everything_stored(tab: BrowserTab) -> List<(Text, Text?)> {
  [TabStorageArea.local, :session].flat_map(area => {
    tab.stored_keys(area).map(it => (it, tab.stored(area, it)))
  })
}

test "a short list follows another tab's changes, and that tab's list stays in full" {
  tab = open_short_list()
  other = open_tab("/")
  other.click("Supplier list")
  enter(other, "Home", [("Bed: Lowest height", "700")])
  expect listed(tab)
    == ["Dining table Not usable", "Bed Not usable", "Usable: Bedroom door, Garden door"]
  expect not other.is_checked("Short list") and drawings(other) == 5
}

// No claim says what a view draws, so this reads every place of a large home back from each screen.
import test_tabs { BrowserTab, css }
import ./helpers { copy_text, finding, open_with, show_scene, verdicts }
import ./rules/example { example }
import ./rules/fitting { Fitting }

with test_tabs

const door_count = 40

// Margaret needs 740 mm, so the first 10 doors are too narrow. Every fourth has no threshold.
fn opening(number: Int) -> Int { 729 + number }
fn has_threshold(number: Int) -> Bool { number % 4 != 0 }

fn marked(number: Int) -> Text {
  match (number <= 10, has_threshold(number)) {
    (true, true) => "Not usable"
    (true, false) => "Not usable, 1 unchecked"
    (false, true) => "Usable"
    (false, false) => "1 unchecked"
  }
}

const numbers = List.filled_by(door_count, index => index + 1)

fn open_large_home() -> BrowserTab {
  var home = Fitting { ..example(), places: Map() }
  for number in numbers {
    id = home.add_place(:door)
    home.places[id].name = "Door {number}"
    home.places[id].approach = :straight
    home.places[id].entries[:opening] = "{opening(number)}"
    if has_threshold(number) { home.places[id].entries[:threshold] = "0" }
  }

  open_with(home)
}

test "each of forty doors has its own scene and its own card" {
  set_time_limit(120s)
  tab = open_large_home()
  expect tab.texts(css(".scene-title"))[1..] == numbers.map(it => "Door {it}")
  expect verdicts(tab)[1..] == numbers.map(marked)
  expect tab.texts(css(".scene-count")) == ["41 scenes in all 10 not usable"]
  show_scene(tab, "Door 40")
  expect finding(tab, "doorway")
    == "There's 39 mm to spare on each side. Your clearance is 25 mm. Any turn into the doorway has checks of its own."

  tab.click("Home")
  expect tab.texts(css(".place header .pill")).join(", ") == numbers.map(marked).join(", ")
  tab.type("Door 40: Threshold", "0")
  expect verdicts(tab)[1..] == numbers[..39].map(marked) + ["Usable"]
}

test "each of forty doors is on the supplier's list, with its open points" {
  set_time_limit(120s)
  tab = open_large_home()
  tab.click("Supplier list")
  (narrow, unmeasured) = (numbers[..10], numbers.filter(it => not has_threshold(it)))
  expect tab.texts(css(".points h3")) == ["Open concerns (11)", "Unchecked (10)"]
  expect tab.texts(css(".points[data-status=concern] b"))[1..]
    == narrow.map(it => "Door {it} · Through the opening.")
  expect tab.texts(css(".points[data-status=unchecked] li")) == unmeasured.map(
    it => "Door {it} · Over the threshold. Measure the threshold's height, or enter 0 if it's level."
  )
  expect tab.count(css(".sheet-place")) == door_count
  expect tab.texts(css(".sheet-place .pill")).join(", ") == numbers.map(marked).join(", ")

  copied = copy_text(tab)
  for it in narrow {
    expect copied.contains("\n- Door {it}, through the opening: There's ")
  }

  for it in unmeasured {
    expect copied.contains("\n- Door {it}, over the threshold: Measure ")
  }

  for it in numbers {
    expect copied.contains(
      "\n- Door {it}: {marked(it)} (Approach: Straight on; Clear opening: {opening(it)} mm; "
    )
  }
}

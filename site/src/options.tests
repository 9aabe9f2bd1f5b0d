// What's said beside each option, before it's chosen.
import test_tabs { BrowserTab, css, open_tab }
import ./helpers { enter, finding, numbers, open_with, verdicts }
import ./rules/chair { seat_widths }
import ./rules/checks { Topic }
import ./rules/example { example }
import ./rules/fitting { Fitting }
import ./rules/helpers as rules { ann, every_option, resized }
import ./rules/seated { Mobility }

with test_tabs

fn beside_widths(tab: BrowserTab) -> List<Text> {
  seat_widths.map(it => numbers(tab, "Seat width: {it} mm"))
}

test "an option says what it would do, and then does that" {
  tab = open_tab("/")
  expect tab.attribute("Frame height: 340 mm", "aria-description") == "Removes 2 concerns"
  expect tab.attribute("Wheels: Cambered 24 in", "aria-description") == "Adds 2 concerns"
  expect tab.texts(css("label:has([aria-label='Frame height: 340 mm']) .effect")) == ["−2"]

  // They're too wide for the garden door, and need 1201 mm to turn out of the bedroom.
  tab.click("Wheels: Cambered 24 in")
  expect verdicts(tab)
    == ["1 concern", "Not usable", "Not usable", "Not usable, 1 unchecked", "Usable"]
}

test "each cushion is listed at its thickness under this sitter" {
  tab = open_tab("/")
  expect tab.texts(css(".options small"))[..5] == [
    "25 mm thick, 14 mm when sat on",
    "50 mm thick, 28 mm when sat on",
    "65 mm thick, 47 mm when sat on",
    "80 mm thick, 57 mm when sat on",
    "100 mm thick, 71 mm when sat on",
  ]
}

test "a seat that overloads the frame shows that concern, beside those that it removes" {
  tab = open_with(ann())
  expect beside_widths(tab) == ["+1 −1", "+1 −1", "+1 −2", "+1 −1", "", "", ""]
}

test "without the weight, a narrower seat adds no concern" {
  tab = open_with(ann())
  enter(tab, "Resident", [("Weight", "")])
  expect numbers(tab, "Seat width: 440 mm") == "−2"
  expect finding(tab, "frame_load") == "Needs weight."
  expect tab.count(css(".overload")) == 0
}

test "a thinner cushion shows its new concern, and a screen reader hears both numbers" {
  tab = open_tab("/")
  expect numbers(tab, "Cushion: Comfort pad") == "+1 −2"
  expect numbers(tab, "Cushion: Standard foam") == "+1 −2"
  expect numbers(tab, "Frame height: 340 mm") == "−2"
  expect tab.attribute("Cushion: Comfort pad", "aria-description")
    == "Adds 1 concern. Removes 2 concerns"
}

fn overloaded_cushions(tab: BrowserTab) -> List<Text> { tab.texts(css("label:has(.overload) b")) }

test "the cushions and the seats that the weight would overload are named" {
  tab = open_with(ann())
  expect overloaded_cushions(tab) == ["Comfort pad", "Standard foam"]
  expect tab.texts(css(".overload")) == [
    "Overloaded by their weight",
    "Overloaded by their weight",
    "Overloaded by their weight: 380, 410, 440, 470 mm",
  ]
  expect tab.attribute("Seat width: 440 mm", "aria-description")
    == "Adds 1 concern. Removes 2 concerns. Overloaded by their weight"
}

test "the chosen cushion and seat are called overloaded too" {
  var fitting = ann()
  fitting.entries[:weight] = "161"
  tab = open_with(fitting)
  expect overloaded_cushions(tab).size == 5
  expect tab.texts(css(".sizes .overload"))
    == ["Overloaded by their weight: 380, 410, 440, 470, 500, 530, 560 mm"]
  expect tab.attribute("Seat width: 500 mm", "aria-description") == "Overloaded by their weight"
}

// Each concern, as its scene and its check.
fn concerns_of(fitting: Fitting) -> List<(Int, Topic)> {
  fitting.scenes().flat_map(scene => {
    scene.findings().filter(it => it.status() == :concern).map(it => (scene.id, it.topic))
  })
}

// A page is slow to open, so this has a few sitters in place of many generated ones.
test "every option shows the concerns that choosing it would add, and those it would remove" {
  set_time_limit(120s)
  var fitting = resized(Fitting { ..example(), mobility: each(Mobility.all) }, each(1, 2, 3))
  fitting.places[2].entries[:opening] = "700"
  (tab, now) = (open_with(fitting), concerns_of(fitting))
  for option in every_option() {
    then = concerns_of(Fitting { ..fitting, chair: option.applied_to(fitting.chair) })
    (added, removed) = (then.count(it => not now.has(it)), now.count(it => not then.has(it)))
    expected: List<Text> = ["+{added}", "−{removed}"]
    expect numbers(tab, "{option.part().label}: {option.label()}")
      == expected.filter(it => it != "+0" and it != "−0").join(" ")
  }
}

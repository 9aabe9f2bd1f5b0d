// What's said beside each option, before it's chosen.
import test_tabs { BrowserTab, open_tab }
import ./helpers { finding, numbers, open_with }
import ./rules/chair { seat_widths }
import ./rules/helpers as rules { ann }

with test_tabs

fn beside_widths(tab: BrowserTab) -> List<Text> {
  seat_widths.map(it => numbers(tab, "Seat width: {it} mm"))
}

test "a seat that overloads the frame shows that concern, beside those that it removes" {
  tab = open_with(ann())
  expect beside_widths(tab) == ["+1 −1", "+1 −1", "+1 −2", "+1 −1", "", "", ""]
}

test "without the weight, a narrower seat adds no concern" {
  tab = open_with(ann())
  tab.click("Resident")
  tab.type("Weight", "")
  tab.click("Chair")
  expect numbers(tab, "Seat width: 440 mm") == "−2"
  expect finding(tab, "frame_load") == "Needs weight."
}

test "a thinner cushion shows its new concern, and a screen reader hears both numbers" {
  tab = open_tab("/")
  expect numbers(tab, "Cushion: Comfort pad") == "+1 −2"
  expect numbers(tab, "Cushion: Standard foam") == "+1 −2"
  expect numbers(tab, "Frame height: 340 mm") == "−2"
  expect tab.attribute("Cushion: Comfort pad", "aria-description")
    == "Adds 1 concern. Removes 2 concerns"
}

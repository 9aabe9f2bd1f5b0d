// What the page tests share. They start from the example, on the step "Chair".
import json
import test_tabs { BrowserTab, css, open_tab }
import ./rules/fitting { Fitting }

pub fn open_with(fitting: Fitting) -> BrowserTab {
  tab = open_tab("/")
  open_file(tab, json.encode(fitting))
  tab
}

// The example at its bedroom door, with this typed for the corridor's width.
pub fn open_corridor(width: Str) -> BrowserTab {
  tab = open_tab("/")
  tab.click("Home")
  tab.type("Bedroom door: Corridor width", width)
  tab
}

pub fn open_file(tab: BrowserTab, text: Str) {
  tab.add_file("fitting.json", "application/json", text.bytes)
  tab.type(css("input[type=file]"), "fitting.json")
}

pub fn show_scene(tab: BrowserTab, title: Str) { tab.click(css(".scene-title", text: title)) }

// Fills in some of a step's fields, and comes back to the step that the tab was on.
pub fn enter(tab: BrowserTab, step: Str, fields: [(Str, Str)]) {
  came_from = tab.texts(css(".steps [aria-selected=true]"))[0]
  tab.click(step)
  for (field, text) in fields { tab.type(field, text) }
  tab.click(came_from)
}

// Leaves the tab on "Home".
pub fn remove_example_places(tab: BrowserTab) {
  tab.click("Home")
  for title in ["Dining table", "Bedroom door", "Garden door", "Bed"] {
    tab.click("Remove {title}")
    tab.click("Remove")
  }
}

pub fn copy_text(tab: BrowserTab) -> Text {
  tab.click("Copy as text")
  tab.copied() else panic("nothing was copied")
}

// What each scene is marked with, in the order of their tabs.
pub fn verdicts(tab: BrowserTab) -> List<Text> {
  List.filled_by(tab.count(css(".scenes [role=tab]")), index => {
    tab.texts(css(".scenes [role=tab]:nth-child({index + 1}) .pill")).join(", ")
  })
}

pub fn figures(tab: BrowserTab) -> List<Text> { tab.texts(css(".drawing .figure")) }

pub fn finding(tab: BrowserTab, topic: Str) -> Text {
  tab.texts(css(".checks [data-topic={topic}] p")).join("")
}

pub fn drawn(tab: BrowserTab, selector: Str, attribute: Str) -> Text {
  tab.attribute(css(".drawing {selector}"), attribute) else "absent"
}

// The numbers beside an option, such as "+1 −2".
pub fn numbers(tab: BrowserTab, option: Str) -> Text {
  tab.texts(css("label:has([aria-label='{option}']) .effect")).join(" ")
}

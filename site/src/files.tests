import json
import test_tabs { css, open_tab }
import ./helpers { figures, open_file, open_with, verdicts }
import ./rules/example { example }
import ./rules/fitting { Fitting }
import ./rules/helpers as rules { ann }

with test_tabs

test "a new fitting keeps nothing of the example, and is all unchecked" {
  tab = open_tab("/")
  tab.click("Start your own")
  expect tab.is_focused("Resident's name") and tab.value("Weight") == ""
  expect tab.count(css(".notice")) == 0
  expect verdicts(tab) == ["7 unchecked", "5 unchecked", "4 unchecked", "1 unchecked"]
  expect figures(tab).all(it => it == "Unchecked")
}

test "work isn't replaced without asking" {
  tab = open_tab("/")
  tab.click("New")
  tab.type("Weight", "80")
  tab.click("New")
  tab.click("Cancel")
  open_file(tab, json.encode(example()))
  tab.press("escape")
  expect tab.value("Weight") == "80"

  tab.click("New")
  tab.click("Start a new one")
  expect tab.value("Weight") == ""
}

test "a saved file opens in someone else's browser" {
  tab = open_tab("/")
  tab.click("Frame height: 340 mm")
  tab.click("Save file")
  [saved] = tab.downloads() else panic("there should be one download")
  expect saved.name == "Wheelchair for Margaret.json"

  other = open_tab("/", browser: "therapist")
  open_file(other, saved.text())
  expect verdicts(other) == ["Fits", "Usable", "Usable", "1 unchecked", "Usable"]
}

test "a file that isn't a fitting changes nothing" {
  off_the_range = json.encode(example()).replace(`"seat_width":440`, `"seat_width":445`)
  for text in ["", `{}`, "Dear supplier", off_the_range] {
    tab = open_tab("/")
    tab.click("Frame height: 340 mm")
    open_file(tab, text)
    expect tab.has_text(css(".toast"), "That isn't a fitting")
    expect tab.is_checked("Frame height: 340 mm")
  }
}

test "a file with its cushion misspelled is refused, and the unedited file opens" {
  saver = open_with(ann())
  saver.click("Save file")
  saved = saver.downloads()[0].text()

  tab = open_tab("/", browser: "therapist")
  open_file(tab, saved.replace(`"cushion"`, `"cushon"`))
  expect tab.has_text(css(".toast"), "That isn't a fitting")
  expect tab.is_checked("Cushion: Deep air cell") and verdicts(tab).size == 5

  open_file(tab, saved)
  expect tab.is_checked("Cushion: Contoured foam") and verdicts(tab).size == 2
}

test "a door can be added to a file whose door has the largest number there is" {
  tab = open_tab("/")
  open_file(tab, json.encode(ann()).replace(`"places":[[1,`, `"places":[[9223372036854775807,`))
  tab.click("Home")
  tab.click("Add door")
  expect tab.texts(css(".scene-title")) == ["In the chair", "Door", "Door 2"]
  expect tab.value("Door: Clear opening") == "762" and tab.is_focused("Name of Door 2")
  expect verdicts(tab)[1..] == ["Not usable", "4 unchecked"]
}

test "damaged storage is reported" {
  tab = open_tab("/")
  tab.store(:local, "fitting", "damaged")
  tab.reload()
  expect tab.has_text(css(".notice"), "couldn't be read")
}

test "with no room to save, the checks still follow the fields" {
  tab = open_tab("/")
  tab.set_storage_full(true)
  tab.click("Home")
  tab.type("Bedroom door: Clear opening", "700")
  expect tab.value("Bedroom door: Clear opening") == "700" and verdicts(tab)[2] == "Not usable"
}

test "a fitting can be replaced when storage is damaged or full" {
  tab = open_tab("/")
  tab.store(:local, "fitting", "damaged")
  tab.reload()
  tab.click("New")
  expect tab.value("Weight") == "" and tab.stored(:local, "fitting.unread") == "damaged"

  tab.set_storage_full(true)
  tab.type("Weight", "80")
  open_file(tab, json.encode(example()))
  tab.click("Open the file")
  expect tab.value("Weight") == "62"
}

test "a saved file with very long notes opens again" {
  set_time_limit(120s)
  tab = open_tab("/")
  tab.click("Supplier list")
  tab.paste("Notes", "x".repeat(1_000_000))
  tab.click("Save file")

  other = open_tab("/", browser: "therapist")
  open_file(other, tab.downloads()[0].text())
  expect other.has_text(css(".toast"), "The fitting was opened.")
}

// A browser keeps about 5 million characters for a site, and says so when a fitting outgrows that.
test "the largest fitting that a browser can keep opens from a file" {
  set_time_limit(120s)
  notes = each("x", "語").repeat(5_000_000)
  tab = open_tab("/")
  open_file(tab, json.encode(Fitting { ..example(), name: "Tom", notes }))
  tab.click("Resident")
  expect tab.value("Resident's name") == "Tom"
}

test "a file is named for the resident, if they have a name" {
  tab = open_tab("/")
  tab.click("Start your own")
  tab.click("Save file")
  tab.type("Resident's name", "  Tom  ")
  tab.click("Save file")
  expect tab.downloads().map(it => copy it.name)
    == ["Wheelchair fitting.json", "Wheelchair for Tom.json"]
}

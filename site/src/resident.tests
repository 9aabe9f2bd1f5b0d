import test_tabs { css, open_tab }
import ./helpers { figures, finding, show_scene, verdicts }

with test_tabs

test "a heavier resident sinks further into the cushion" {
  tab = open_tab("/")
  tab.click("Resident")
  tab.type("Weight", "100")
  expect figures(tab) == ["452 mm", "652 mm", "992 mm", "597 mm", "22 mm", "690 mm", "123 mm"]
  expect verdicts(tab) == ["1 concern", "Usable", "Usable", "1 unchecked", "Usable"]
}

test "clearing the weight leaves every height unchecked" {
  tab = open_tab("/")
  tab.click("Resident")
  tab.type("Weight", "")
  expect tab.texts(css("[data-measure=weight] .pill")) == ["Unchecked"]
  expect figures(tab).filter(it => it != "Unchecked") == ["690 mm"]
  expect verdicts(tab) == ["5 unchecked", "2 unchecked", "Usable", "1 unchecked", "1 unchecked"]
  expect tab.count(css(".drawing .guessed-body")) == 1
}

test "a slip is explained, and the number before it is no longer used" {
  tab = open_tab("/")
  tab.click("Resident")
  tab.type("Hip width", "41")
  expect tab.is_visible("Enter 200 to 900 mm. If that's cm, type 410.")
  expect finding(tab, "hips") == "Needs hip width."

  tab.type("Hip width", "410.5")
  tab.reload()
  tab.click("Resident")
  expect tab.value("Hip width") == "410.5"
  expect tab.is_visible("Enter a whole number of mm, in digits only.")
  expect verdicts(tab)[2] == "3 unchecked"
}

test "someone who is pushed needs footrests, and no reach to the wheels" {
  tab = open_tab("/")
  tab.click("Resident")
  expect finding(tab, "reach") != ""
  tab.type("How they move the chair", "Someone pushes")
  expect finding(tab, "reach") == ""
  expect finding(tab, "feet_carried").starts_with("With no footrests")
  expect figures(tab).last() == "640 mm"
}

test "the figure shows where the tape goes, until the field is left" {
  tab = open_tab("/")
  show_scene(tab, "Bed")
  tab.click("Resident")
  tab.focus("Lower leg")
  expect tab.texts(css(".drawing text")) == ["430 mm lower leg"]
  tab.focus("Resident's name")
  expect figures(tab).size == 7
}

test "an elbow that's above the shoulder leaves both unused" {
  tab = open_tab("/")
  tab.click("Resident")
  tab.type("Elbow height", "401")
  tab.type("Shoulder height", "400")
  expect tab.texts(css(".field .problem")) == [
    "This and the shoulder height are the wrong way round.",
    "This and the elbow height are the wrong way round.",
  ]
  expect verdicts(tab)[..2] == ["1 concern, 2 unchecked", "Not usable, 1 unchecked"]
  expect finding(tab, "elbows") == "Needs elbow height."
  expect finding(tab, "reach") == "Needs shoulder height."
}

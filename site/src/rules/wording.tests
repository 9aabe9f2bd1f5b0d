import ./chair { Chair }
import ./checks { check }
import ./helpers { sitter }
import ./verdict { findings }

fn say(topic: Topic, seated: Seated) -> Text {
  describe(Finding { topic, outcome: check(topic, seated) }, seated)
}

test "a shortfall is given to the millimeter" {
  expect say(:knees, sitter(changes: [(:underside, 649)]))
    == "The knees are 19 mm below the underside. That's 1 mm short of your 20 mm clearance."
  expect say(:knees, sitter(changes: [(:underside, 600)]))
    == "The knees are 30 mm above the underside. That's 50 mm short of your 20 mm clearance."
  expect say(:doorway, sitter(changes: [(:opening, 751)]))
    == "There's 30 mm to spare on each side. Your clearance is 30 mm. Any turn into the doorway has checks of its own."
  expect say(:doorway, sitter(changes: [(:opening, 689)]))
    == "There's 1 mm too little on each side. That's 31 mm short of your 30 mm clearance. Any turn into the doorway has checks of its own."
}

test "armrests go under a table, or end before it" {
  expect say(:armrests, sitter(changes: [(:underside, 600)]))
    .starts_with("The armrests are 100 mm above")
  desk = Chair { armrests: :desk }
  expect say(:armrests, sitter(chair: desk)).starts_with("The armrests end 100 mm before")
}

test "feet hang, reach or rest" {
  expect say(:floor, sitter()).starts_with("The feet hang 65 mm above the floor.")
  expect say(:floor, sitter(changes: [(:lower_leg, 485)])).starts_with("The feet just reach")
  expect say(:plates, sitter())
    .starts_with("The feet rest on the footplates, which lifts the knees 5 mm.")
}

test "an unchecked finding names just what's missing" {
  expect say(:knees, sitter(missing: [:underside, :opening])) == "Needs underside height."
  expect say(:knees, sitter(missing: [:underside, :weight, :lower_leg]))
    == "Needs weight, lower leg and underside height."
}

test "a door's opening is said to be checked apart from any turn, even before it's measured" {
  expect say(:doorway, sitter(missing: [:opening]))
    == "Needs clear opening. Any turn into the doorway has checks of its own."
}

test "a turn asks for the approach, and for any missing measurement that has a field" {
  asked = "Needs the door's approach: straight on, or with a turn."
  topic = each(Topic.turning_in, Topic.turning_out)
  unmeasured = sitter(missing: [:shoe_length, :corridor])
  expect say(topic, Seated { ..sitter(), approach: :not_said }) == asked
  expect say(topic, Seated { ..unmeasured, approach: :not_said })
    == "{asked} A turn also needs shoe length."
  expect say(topic, unmeasured) == "Needs shoe length and corridor width."
}

test "every finding can be put in words" (group: Group, seated: Seated) {
  for finding in findings(group, seated) { expect describe(finding, seated).ends_with(".") }
}

test "a scene's labels leave nothing out" {
  texts = labels(:door, Verdict { concerns: 1, unchecked: 1 }).map(it => copy it.text)
  expect texts == ["Not usable", "1 unchecked"]
}

test "each amount is said the right way round" {
  said = Topic.all.filter(it => not needs(it).is_empty()).map(it => say(it, sitter()))
  expect said == [
    "The feet hang 65 mm above the floor. They should touch, and lift the knees by 30 mm at most.",
    "The feet rest on the footplates, which lifts the knees 5 mm. They should touch, and lift the knees by 30 mm at most.",
    "A hanging palm is 150 mm below the top of the push rim. Aim for 70 to 200 mm below.",
    "The seat is 40 mm wider than the hips. Aim for 20 to 60 mm wider.",
    "The seat ends 40 mm behind the back of the knees. Aim for 25 to 75 mm behind.",
    "The armrests are 5 mm above the elbows. Aim for 10 mm below to 30 mm above.",
    "The sitter weighs 70 kg. The cushion is rated for 100 kg.",
    "The sitter weighs 70 kg. The frame is rated for 125 kg.",
    "The knees are 90 mm below the underside. Your clearance is 20 mm.",
    "The armrests are 20 mm below the underside. Your clearance is 20 mm.",
    "There's 105 mm to spare on each side. Your clearance is 20 mm.",
    "There's 210 mm to spare in front. Your clearance is 20 mm.",
    "The top is 65 mm above the elbows. The limit is 120 mm above.",
    "There's 55 mm to spare on each side. Your clearance is 30 mm. Any turn into the doorway has checks of its own.",
    "The threshold is 5 mm high. The limit is 15 mm.",
    "The turn needs a corridor of 1176 mm, with your clearance. This one has 124 mm to spare.",
    "The turn needs a corridor of 1168 mm, with your clearance. This one has 132 mm to spare.",
    "The mattress can be level with the seat. Aim for 25 mm below to 25 mm above.",
  ]
}

test "a part that's missing or in the way is never said to be fine" {
  topics = Topic.all.filter(it => needs(it).is_empty())
  awkward = Chair { wheels: :transit, armrests: :fixed, footrests: :footboard }
  expect topics.filter(it => it != :feet_carried).map(it => say(it, sitter(chair: awkward))) == [
    "A fixed footboard is in the way of pushing with the feet.",
    "Transit wheels have no push rims, so the hands can't drive them.",
    "A fixed armrest is in the way of moving across.",
    "A fixed footboard is in the way of putting the feet down.",
  ]
  expect say(:feet_free, sitter()) == "The footrests swing out of the way."
  expect say(:armrest_away, sitter()) == "The armrest flips back, for moving across."
  expect say(:footrest_away, sitter()) == "Nothing is in the way of the feet."
}

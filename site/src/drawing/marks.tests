import ../rules/chair { Chair }
import ../rules/helpers { any_sitter, sitter }
import ../rules/measures { Measure }
import ../rules/seated { Mobility }
import ../rules/verdict { findings, verdict }
import ../rules/wording { describe }

fn written(group: Group, seated: Seated) -> List<Text> {
  marks(group, seated).map(mark => "{mark.figure} {mark.caption}")
}

test "the chair's picture has its heights and its reach" {
  expect written(:body, sitter()) == [
    "485 mm seat", "695 mm elbow", "1045 mm shoulder", "630 mm knee height",
    "Feet down knees lifted 5 mm", "690 mm wide in use", "150 mm reach past the rim",
  ]
}

test "each piece of furniture has its gaps" {
  seated =
    sitter(chair: Chair { plate_height: 50 }, changes: [(:underside, 610), (:bed_lowest, 520)])
  expect written(:table, seated) == [
    "625 mm knees",
    "610 mm underside",
    "15 mm too low for the knees",
    "210 mm toe room",
    "15 mm feet off the plates",
    "90 mm too low for the armrests",
  ]
  expect written(:door, seated)
    == ["800 mm clear opening", "690 mm wide in use", "55 mm on each side", "5 mm threshold"]
  expect written(:bed, seated)
    == ["485 mm seat", "520 mm mattress", "35 mm step up to the bed", "15 mm feet off the plates"]
}

test "a guessed measurement is never written down" (group: Group, chair: Chair) {
  for mark in marks(group, Seated { chair, mobility: :both, readings: Map() }) {
    expect mark.figure == "Unchecked" and mark.line is none and mark.status == Status.unchecked
  }
}

test "every span is as long as its label says" (
  group: Group,
  chair: Chair,
  mobility: Mobility,
  seed: u32,
) {
  for mark in marks(group, any_sitter(chair, mobility, seed)) {
    some(:span(from, to)) = mark.line else continue
    expect mark.figure == "{(to.x - from.x).abs() + (to.y - from.y).abs()} mm"
  }
}

test "feet on a footboard are measured to the floor, if they have to push" {
  high = sitter(chair: Chair { footrests: :footboard }, mobility: :feet)
  expect written(:body, high).has("65 mm short without board")
  low = sitter(chair: Chair { frame_height: 380, footrests: :footboard }, mobility: :feet)
  expect written(:body, low).has("Feet down knees lifted 85 mm")
}

// A sentence about where they would be doesn't count, but a label has to be true as it stands.
test "the feet are only ever said to be where they're drawn" (
  chair: Chair,
  mobility: Mobility,
  seed: u32,
) {
  seated = any_sitter(chair, mobility, seed)
  sole = Sketch(seated).sole
  gap = sole - seated.foot_support()
  support = if seated.has_plates_down() { "the footplates" } else { "the floor" }
  said = findings(:body, seated)
    .map(it => describe(it, seated))
    .filter(it => it.starts_with("The feet "))
  expect said.size == 1 and said[0].contains(support)
  expect said[0].starts_with("The feet hang {gap} mm") == (gap > 0)

  for group in [Group.body, :table, :bed] {
    for mark in marks(group, seated).filter(it => it.caption.ends_with("the floor")) {
      expect mark.figure == "{sole} mm"
    }
  }
}

test "plates that are swung aside leave every scene as it is with no footrests" (
  group: Group,
  chair: Chair,
  missing: List<Measure>,
) {
  mobility = each(Mobility.feet, Mobility.both)
  aside =
    sitter(chair: Chair { ..chair, footrests: :swing_away }, mobility: mobility, missing: missing)
  bare = aside.in_chair(Chair { ..chair, footrests: :without })
  expect marks(group, aside) == marks(group, bare) and Sketch(aside).sole == Sketch(bare).sole
  expect verdict(group, aside) == verdict(group, bare)
}

// If a number came from the typical size that's drawn, it couldn't be right at both extremes.
test "a number that's written is right whatever a missing measurement turns out to be" (
  group: Group,
  chair: Chair,
  mobility: Mobility,
  missing: Measure,
) {
  without = sitter(chair: chair, mobility: mobility, missing: [missing])
  for amount in [missing.least, missing.most] {
    known = written(group, sitter(chair: chair, mobility: mobility, changes: [(missing, amount)]))
    for text in written(group, without) { expect text.starts_with("Unchecked") or known.has(text) }
  }
}

test "each missing measurement takes the numbers that need it off the pictures" {
  for (missing, group, captions) in unknowns {
    unchecked = marks(group, sitter(missing: [missing])).filter(it => it.figure == "Unchecked")
    expect unchecked.map(it => copy it.caption).join(", ") == captions
  }
}

const unknowns: List<(Measure, Group, Text)> = [
  (:hip_width, :body, "wide in use"),
  (:elbow_width, :body, "wide in use"),
  (:thigh_thickness, :body, "knee height"),
  (:lower_leg, :body, "knee height, feet"),
  (:elbow_height, :body, "elbow"),
  (:shoulder_height, :body, "shoulder, reach past the rim"),
  (:arm_length, :body, "reach past the rim"),
  (:thigh_length, :table, "toe room"),
  (:shoe_length, :table, "toe room"),
  (:free_depth, :table, "toe room"),
  (:underside, :table, "underside, over the knees"),
  (:table_clearance, :table, "over the knees, toe room"),
  (:opening, :door, "clear opening, on each side"),
  (:door_clearance, :door, "on each side"),
  (:threshold, :door, "threshold"),
  (:weight, :bed, "seat, mattress, step to the bed, feet"),
  (:bed_lowest, :bed, "mattress, step to the bed"),
  (:bed_highest, :bed, "mattress, step to the bed"),
]

test "desk armrests are measured to the table's edge, if that's the gap that's written" {
  desk = Chair { armrests: :desk }
  seated = sitter(chair: desk, changes: [(:underside, 650), (:table_clearance, 120)])
  mark = marks(:table, seated).last() else panic("a table has marks")
  expect mark.figure == "100 mm" and mark.line == some(:span(at(250, 700), at(350, 700)))
}

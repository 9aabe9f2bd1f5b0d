fn typed(pairs: [(Measure, Text)]) -> Entries { Map.of(pairs, pair => pair) }

fn opening(text: Str) -> Entry { read_entry(typed([(:opening, text)]), :opening) }

test "a whole number within its limits is read" {
  expect opening("762") == :valid(762)
  expect opening(" 762 ") == :valid(762)
  expect opening("300") == :valid(300) and opening("2500") == :valid(2500)
}

test "anything else is told apart, and never rounded" {
  expect read_entry(Entries(), :opening) == :blank
  expect opening("  ") == :blank
  expect opening("762.5") == :not_whole and opening("wide") == :not_whole
  expect opening("76") == :out_of_range and opening("2501") == :out_of_range
  expect opening("-762") == :out_of_range
}

test "zero is a measurement, where a blank isn't" {
  expect read_all(Entries(), typed([(:threshold, "0"), (:opening, "")])).keys()
    == [Measure.threshold]
}

test "a pair that's the wrong way round is left out" {
  swapped = typed([(:underside, "740"), (:table_top, "620")])
  expect read_entry(swapped, :underside) == :contradicts(:table_top)
  expect read_entry(swapped, :table_top) == :contradicts(:underside)
  expect read_all(Entries(), swapped).is_empty()
}

test "a bed that doesn't move has the same height twice" {
  expect read_all(Entries(), typed([(:bed_lowest, "500"), (:bed_highest, "500")])).size == 2
}

// The claims take each measure's limits from the table, so they're written out again here.
const limits: List<(Measure, Int, Int)> = [
  (:weight, 20, 350), (:hip_width, 200, 900), (:elbow_width, 250, 1100), (:thigh_length, 250, 750),
  (:thigh_thickness, 50, 400), (:lower_leg, 200, 700), (:shoe_length, 130, 420),
  (:elbow_height, 80, 450), (:shoulder_height, 300, 850), (:arm_length, 300, 950),
  (:table_clearance, 0, 200), (:door_clearance, 0, 200), (:underside, 250, 1300),
  (:table_top, 250, 1400), (:leg_gap, 200, 4000), (:free_depth, 100, 4000), (:opening, 300, 2500),
  (:threshold, 0, 250), (:corridor, 500, 4000), (:bed_lowest, 100, 1200), (:bed_highest, 100, 1200),
]

fn reading(measure: Measure, text: Str) -> Int? {
  entries = typed([(measure, text)])
  Int(try read_all(entries, entries).get(measure))
}

test "each field is read up to its limits, and a slip in it gives no reading" {
  expect limits.map(it => it.0) == Measure.all
  for (measure, least, most) in limits {
    expect reading(measure, "{least}") == least and reading(measure, "{most}") == most
    slips: List<Text> = [
      "", " ", "O", "none", "{least - 1}", "{most + 1}", "{most}.0", "{most},5", "{most} mm", "2e2",
      "0xFA", "2 00", "2_00", "99999999999999999999",
    ]
    for slip in slips { expect reading(measure, slip) is none }
  }
}

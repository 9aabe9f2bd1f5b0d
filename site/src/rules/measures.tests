fn typed(pairs: [(Measure, Text)]) -> Entries { Map.of(pairs, pair => pair) }

fn opening(text: Str) -> Entry { read_entry(typed([(:opening, text)]), :opening) }

test "a whole number within its limits is read" {
  expect opening("762") == :valid(762)
  expect opening(" 762 ") == :valid(762)
  expect opening("300") == :valid(300) and opening("2500") == :valid(2500)
}

test "anything else is told apart, and never rounded" {
  expect read_entry(Entries(), :opening) == :blank
  expect opening("  ") == :blank
  expect opening("762.5") == :not_whole and opening("wide") == :not_whole
  expect opening("76") == :out_of_range and opening("2501") == :out_of_range
  expect opening("-762") == :out_of_range
}

test "zero is a measurement, where a blank isn't" {
  expect read_all(Entries(), typed([(:threshold, "0"), (:opening, "")])).keys()
    == [Measure.threshold]
}

test "a pair that's the wrong way round is left out" {
  swapped = typed([(:underside, "740"), (:table_top, "620")])
  expect read_entry(swapped, :underside) == :contradicts(:table_top)
  expect read_entry(swapped, :table_top) == :contradicts(:underside)
  expect read_all(Entries(), swapped).is_empty()
}

test "a bed that doesn't move has the same height twice" {
  expect read_all(Entries(), typed([(:bed_lowest, "500"), (:bed_highest, "500")])).size == 2
}

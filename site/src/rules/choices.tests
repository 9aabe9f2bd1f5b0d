test "a chair's choices rebuild it" (chair: Chair) {
  var rebuilt = Chair {}
  for choice in choices(chair) { rebuilt = choice.applied_to(rebuilt) }
  expect choices(rebuilt) == choices(chair)
}

test "a cushion's compressed thickness needs the weight" {
  air = Choice.cushion(:air)
  expect air.detail(Chair {}, 62) == "100 mm thick, 71 mm when sat on"
  expect air.detail(Chair {}, none) == "100 mm thick, unchecked when sat on"
}

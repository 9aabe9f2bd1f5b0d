import ../rules/helpers { sitter }
import ../rules/measures { Group }

test "each length on the body has a tape that's as long as the measurement" {
  for measure in Group.body.measures().filter(it => it != :weight) {
    some(:span(from, to)) = guide(measure, sitter())?.line else panic("{measure.name} has no tape")
    expect sitter().amount(measure) == (to.x - from.x) + (to.y - from.y)
  }
}

test "a guessed length isn't given as a number" {
  expect guide(:lower_leg, sitter(missing: [:lower_leg]))?.figure == "Measure here"
}

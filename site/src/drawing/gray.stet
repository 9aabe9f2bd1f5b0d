// A shape that's drawn from a typical size, in place of a missing measurement, turns gray.
import ../rules/measures { Group, Measure }
import ../rules/seated { Seated }
import ../rules/turn { End, swing }

// `at_eye_level` is the sitter or a piece of furniture, from the side or the front. The others are
// in the picture from above.
pub type Shape = at_eye_level(Group) | sitter_from_above | walls | swing(End)

pub fn is_guessed(shape: Shape, seated: Seated) -> Bool {
  match shape {
    :at_eye_level(:door) => lacks_any(seated, [:opening, :threshold])
    :at_eye_level(group) => lacks_any(seated, group.measures())
    :sitter_from_above => seated.width() is none or seated.front() is none
    :walls => lacks_any(seated, [:opening, :corridor])
    :swing(end) => swing(end, seated) is none
  }
}

fn lacks_any(seated: Seated, measures: [Measure]) -> Bool {
  measures.any(measure => not seated.readings.has(measure))
}

// Shows where the tape goes on the figure, while a body measurement is being entered.
import unicode
import ../rules/measures { Measure }
import ../rules/seated { Seated }
import ./marks { Line, Mark }
import ./sketch { Point, Sketch, at, front_offset }

// This is none for a measure that isn't a length on the body.
pub fn guide(measure: Measure, seated: Seated) -> Mark? {
  (line, place) = try tape(measure, Sketch(seated))
  figure = if seated.amount(measure) is some(amount) { "{amount} mm" } else { "Measure here" }
  Mark { figure, caption: unicode.lower(measure.label), place, line, status: none }
}

// The tape, and the place for its label.
fn tape(measure: Measure, sketch: Sketch) -> (Line, Point)? {
  (size, seat, knee) = (sketch.size(measure), sketch.seat, sketch.knee_back)
  over_lap = at(knee + 90, sketch.knee_top + 150)
  under_front = at(front_offset, -115)
  match measure {
    :hip_width => (across(front_offset - size / 2, seat + 70, size), under_front)
    :elbow_width => (across(front_offset - size / 2, sketch.elbow + 35, size), under_front)
    :thigh_length => (across(sketch.slide(), seat + 30, size), over_lap)
    :thigh_thickness => (upward(knee, sketch.knee_top - size, size), over_lap)
    :lower_leg => (upward(knee - 10, sketch.sole, size), at(knee, -115))
    :shoe_length => (across(knee, sketch.sole - 25, size), at(knee + size / 2, -115))
    :elbow_height => (upward(110, seat, size), at(-450, seat + size))
    :shoulder_height => (upward(110, seat, size), at(-450, seat + size))
    :arm_length => (upward(100, sketch.shoulder - size, size), at(-450, sketch.shoulder))
    else => none
  }
}

fn across(x: Int, y: Int, size: Int) -> Line { :span(at(x, y), at(x + size, y)) }
fn upward(x: Int, y: Int, size: Int) -> Line { :span(at(x, y), at(x, y + size)) }

// The arm is posed as it is for the measurement: straight down for its length, and otherwise bent.
pub fn hand_for(measure: Measure, sketch: Sketch) -> Point {
  if measure == :arm_length {
    at(100, sketch.shoulder - sketch.size(measure))
  } else {
    sketch.resting_hand()
  }
}

import ./chair { Chair }
import ./helpers { sitter }
import ./measures { Measure }

fn topics_that_are(status: Status, group: Group, seated: Seated) -> List<Topic> {
  findings(group, seated).filter(it => it.status() == status).map(it => it.topic)
}

fn concerns(group: Group, seated: Seated) -> List<Topic> {
  topics_that_are(:concern, group, seated)
}

test "a chair that fits is clear everywhere" (group: Group) {
  expect verdict(group, sitter()).is_clear()
}

// Each row has a measure, the last value that passes, the first that doesn't, and the concern.
const edges: List<(Measure, Int, Int, Topic)> = [
  (:lower_leg, 415, 414, :plates), (:lower_leg, 445, 446, :plates),
  (:arm_length, 540, 539, :reach), (:arm_length, 670, 671, :reach),
  (:hip_width, 420, 421, :hips), (:hip_width, 380, 379, :hips),
  (:thigh_length, 465, 464, :thighs), (:thigh_length, 515, 516, :thighs),
  (:elbow_height, 225, 226, :elbows), (:elbow_height, 185, 184, :elbows),
  (:thigh_thickness, 210, 211, :knees), (:underside, 720, 719, :armrests),
  (:leg_gap, 730, 729, :table_legs), (:free_depth, 410, 409, :toes),
  (:table_top, 815, 816, :eating), (:opening, 750, 749, :doorway),
  (:door_clearance, 55, 56, :doorway), (:threshold, 15, 16, :threshold),
  (:corridor, 1176, 1175, :turning_in),
  (:bed_lowest, 510, 511, :transfer), (:bed_highest, 460, 459, :transfer),
]

test "one millimeter decides" {
  for (measure, passes, misses, topic) in edges {
    expect concerns(topic.group, sitter(changes: [(measure, passes)])).is_empty()
    expect concerns(topic.group, sitter(changes: [(measure, misses)])) == [topic]
  }
}

test "one kilogram decides" {
  expect not concerns(:body, sitter(changes: [(:weight, 100)])).has(:cushion_load)
  expect concerns(:body, sitter(changes: [(:weight, 101)])).has(:cushion_load)
  expect not concerns(:body, sitter(changes: [(:weight, 125)])).has(:frame_load)
  expect concerns(:body, sitter(changes: [(:weight, 126)])).has(:frame_load)
}

test "a thicker cushion lifts the feet off the floor, and jams the knees" {
  low = Chair { frame_height: 380, footrests: :without, armrests: :desk, wheels: :medium }
  on_foam = sitter(chair: low, mobility: :feet, changes: [(:underside, 590), (:table_top, 700)])
  expect verdict(:body, on_foam).is_clear() and verdict(:table, on_foam).is_clear()

  on_air = Seated { ..on_foam, chair: Chair { ..low, cushion: :air } }
  expect concerns(:body, on_air) == [Topic.floor, Topic.elbows]
  expect concerns(:table, on_air) == [Topic.knees]
}

test "the parts have to suit how the sitter gets about" {
  expect concerns(:body, sitter(chair: Chair { wheels: :transit })) == [Topic.rims]
  expect concerns(:body, sitter(chair: Chair { wheels: :transit }, mobility: :pushed)).is_empty()
  expect concerns(:body, sitter(chair: Chair { footrests: :without }))
    == [Topic.floor, Topic.feet_carried]
  expect concerns(:body, sitter(chair: Chair { footrests: :footboard }, mobility: :feet))
    == [Topic.floor, Topic.feet_free]
}

test "fixed parts are in the way at the bed" {
  fixed = sitter(chair: Chair { armrests: :fixed, footrests: :footboard })
  expect concerns(:bed, fixed) == [Topic.armrest_away, Topic.footrest_away]
}

test "a concern doesn't hide a missing measurement" {
  seated = sitter(changes: [(:opening, 600)], missing: [:threshold])
  expect verdict(:door, seated) == Verdict { concerns: 1, unchecked: 1 }
}

import ./chair { Chair }
import ./measures { Amount, Measure }
import ./seated { Mobility, Seated }

// No two body measurements are alike, so that using the wrong one gives a wrong answer.
const measured: List<(Measure, Amount)> = [
  (:weight, 70), (:hip_width, 400), (:elbow_width, 490), (:thigh_length, 480),
  (:thigh_thickness, 140), (:lower_leg, 420), (:shoe_length, 260), (:elbow_height, 210),
  (:shoulder_height, 560), (:arm_length, 620), (:table_clearance, 20), (:door_clearance, 30),
  (:underside, 720), (:table_top, 760), (:leg_gap, 900), (:free_depth, 600), (:opening, 800),
  (:threshold, 5), (:bed_lowest, 350), (:bed_highest, 750),
]

// With no arguments, this is someone who fits their chair and their home.
pub fn sitter(
  chair: Chair = Chair {},
  mobility: Mobility = :hands,
  changes: [(Measure, Amount)] = [],
  missing: [Measure] = [],
) -> Seated {
  var readings = Map.of(measured, pair => pair)
  for (measure, amount) in changes { readings[measure] = amount }
  readings.retain((measure, _) => not missing.has(measure))
  Seated { chair, mobility, readings }
}

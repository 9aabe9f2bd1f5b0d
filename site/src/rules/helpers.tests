import ./chair { Chair }
import ./fitting { Fitting, Place, PlaceId }
import ./measures { Amount, Entries, Measure }
import ./seated { Mobility, Seated }

// No two body measurements are alike, so that using the wrong one gives a wrong answer.
const measured: List<(Measure, Amount)> = [
  (:weight, 70), (:hip_width, 400), (:elbow_width, 490), (:thigh_length, 480),
  (:thigh_thickness, 140), (:lower_leg, 420), (:shoe_length, 260), (:elbow_height, 210),
  (:shoulder_height, 560), (:arm_length, 620), (:table_clearance, 20), (:door_clearance, 30),
  (:underside, 720), (:table_top, 760), (:leg_gap, 900), (:free_depth, 600), (:opening, 800),
  (:threshold, 5), (:bed_lowest, 350), (:bed_highest, 750),
]

// With no arguments, this is someone who fits their chair and their home.
pub fn sitter(
  chair: Chair = Chair {},
  mobility: Mobility = :hands,
  changes: [(Measure, Amount)] = [],
  missing: [Measure] = [],
) -> Seated {
  var readings = Map.of(measured, pair => pair)
  for (measure, amount) in changes { readings[measure] = amount }
  readings.retain((measure, _) => not missing.has(measure))
  Seated { chair, mobility, readings }
}

fn typed(amounts: [(Measure, Int)]) -> Entries {
  Map.of(amounts, ((measure, amount)) => (measure, "{amount}"))
}

// Her seat is too wide for her hips and for her door, but a narrower one's frame won't carry her.
pub fn ann() -> Fitting {
  var places = Map<PlaceId, Place>()
  places[1] = Place { kind: :door, name: "Door", entries: typed([(:opening, 762), (:threshold, 0)]) }

  entries = typed([
    (:weight, 130), (:hip_width, 420), (:elbow_width, 560), (:thigh_length, 500),
    (:thigh_thickness, 180), (:lower_leg, 450), (:shoe_length, 290), (:elbow_height, 230),
    (:shoulder_height, 590), (:arm_length, 660), (:table_clearance, 20), (:door_clearance, 25),
  ])
  chair = Chair {
    seat_width: 500,
    seat_depth: 470,
    frame_height: 460,
    wheels: :large,
    cushion: :contoured,
    armrests: :desk,
    armrest_height: 260,
    footrests: :swing_away,
    plate_height: 50,
  }

  Fitting { name: "Ann", mobility: :hands, entries, places, chair }
}

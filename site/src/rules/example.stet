// The fitting that a first visit opens with. Her deep cushion leaves her feet off the floor and her
// knees against the dining table, and one measurement is still to be taken.
import ./chair { Chair }
import ./fitting { Fitting, Furniture, Place, PlaceId }
import ./measures { Entries, Measure }

fn typed(amounts: [(Measure, Int)]) -> Entries {
  Map.of(amounts, ((measure, amount)) => (measure, "{amount}"))
}

fn place(kind: Furniture, name: Str, amounts: [(Measure, Int)]) -> Place {
  Place { kind, name, entries: typed(amounts) }
}

pub fn example() -> Fitting {
  var places = Map<PlaceId, Place>()
  places[1] = place(:table, "Dining table", [
    (:underside, 620), (:table_top, 720), (:leg_gap, 880), (:free_depth, 560),
  ])
  places[2] = place(:door, "Bedroom door", [(:opening, 826), (:threshold, 0), (:corridor, 1200)])
  places[3] = place(:door, "Garden door", [(:opening, 762)])
  places[4] = place(:bed, "Bed", [(:bed_lowest, 380), (:bed_highest, 780)])
  places[2].approach = :turn
  places[3].approach = :straight

  entries = typed([
    (:weight, 62), (:hip_width, 400), (:elbow_width, 500), (:thigh_length, 480),
    (:thigh_thickness, 145), (:lower_leg, 430), (:shoe_length, 250), (:elbow_height, 200),
    (:shoulder_height, 540), (:arm_length, 590), (:table_clearance, 20), (:door_clearance, 25),
  ])
  chair = Chair {
    frame_height: 400,
    wheels: :medium,
    cushion: :air,
    armrests: :desk,
    armrest_height: 270,
    footrests: :without,
  }

  Fitting { name: "Margaret", mobility: :both, entries, places, chair, is_example: true }
}

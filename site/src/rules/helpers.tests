import random
import ./chair {
  Armrests, Chair, Cushion, Footrests, Wheels, frame_heights, seat_depths, seat_widths,
}
import ./choices { Choice }
import ./fitting { Fitting, Place, PlaceId }
import ./measures { Amount, Entries, Group, Measure }
import ./seated { Mobility, Seated }

// No two body measurements are alike, so that using the wrong one gives a wrong answer.
const measured: List<(Measure, Amount)> = [
  (:weight, 70), (:hip_width, 400), (:elbow_width, 490), (:thigh_length, 480),
  (:thigh_thickness, 140), (:lower_leg, 420), (:shoe_length, 260), (:elbow_height, 210),
  (:shoulder_height, 560), (:arm_length, 620), (:table_clearance, 20), (:door_clearance, 30),
  (:underside, 720), (:table_top, 760), (:leg_gap, 900), (:free_depth, 600), (:opening, 800),
  (:threshold, 5), (:corridor, 1300), (:bed_lowest, 350), (:bed_highest, 750),
]

// With no arguments, this is someone who fits their chair and their home.
pub fn sitter(
  chair: Chair = Chair {},
  mobility: Mobility = :hands,
  changes: [(Measure, Amount)] = [],
  missing: [Measure] = [],
) -> Seated {
  var readings = Map.of(measured, pair => pair)
  for (measure, amount) in changes { readings[measure] = amount }
  readings.retain((measure, _) => not missing.has(measure))
  Seated { chair, mobility, readings, approach: :turn }
}

// Someone whose measurements, and whose home's, are anywhere within their fields' limits.
pub fn any_sitter(chair: Chair, mobility: Mobility, seed: u32) -> Seated {
  var changes = List<(Measure, Amount)>(), rng = random.new(seed)
  for measure in Measure.all {
    changes.push((measure, measure.least + rng.below(measure.most - measure.least + 1)))
  }

  sitter(chair: chair, mobility: mobility, changes: changes)
}

fn typed(amounts: [(Measure, Int)]) -> Entries {
  Map.of(amounts, ((measure, amount)) => (measure, "{amount}"))
}

// Her seat is too wide for her hips and for her door, but a narrower one's frame won't carry her.
pub fn ann() -> Fitting {
  var places = Map<PlaceId, Place>()
  places[1] = Place {
    kind: :door,
    name: "Door",
    entries: typed([(:opening, 762), (:threshold, 0)]),
    approach: :straight,
  }

  entries = typed([
    (:weight, 130), (:hip_width, 420), (:elbow_width, 560), (:thigh_length, 500),
    (:thigh_thickness, 180), (:lower_leg, 450), (:shoe_length, 290), (:elbow_height, 230),
    (:shoulder_height, 590), (:arm_length, 660), (:table_clearance, 20), (:door_clearance, 25),
  ])
  chair = Chair {
    seat_width: 500,
    seat_depth: 470,
    frame_height: 460,
    wheels: :large,
    cushion: :contoured,
    armrests: :desk,
    armrest_height: 260,
    footrests: :swing_away,
    plate_height: 50,
  }

  Fitting { name: "Ann", mobility: :hands, entries, places, chair }
}

// This seat gets through her door, but it's too narrow for these hips and its frame won't carry
// her.
pub fn ann_in_a_narrow_seat() -> Fitting {
  var fitting = ann()
  fitting.entries[:hip_width] = "445"
  fitting.chair.seat_width = 440
  fitting
}

// These go past what the range can seat at both ends, so that some concerns can't be cleared.
const builds: List<(Measure, Int, Int)> = [
  (:weight, 40, 180), (:hip_width, 300, 560), (:thigh_length, 390, 600), (:lower_leg, 330, 560),
  (:elbow_height, 130, 320), (:shoulder_height, 480, 660), (:arm_length, 480, 740),
]

// The same fitting, for a sitter of another build.
pub fn resized(take fitting: Fitting, seed: u32) -> Fitting {
  var rng = random.new(seed)
  for (measure, least, most) in builds {
    fitting.entries[measure] = "{least + rng.below(most - least + 1)}"
  }

  fitting
}

// Some chairs in the range meet each of these, and others don't.
const tight_spots: List<(Measure, Int, Int)> = [
  (:table_clearance, 0, 130), (:door_clearance, 0, 60), (:underside, 600, 720),
  (:leg_gap, 650, 1000), (:free_depth, 350, 600), (:opening, 650, 900), (:corridor, 1000, 1400),
  (:bed_lowest, 380, 560), (:bed_highest, 480, 640),
]

// The same fitting in a tighter home, with about one measurement of the body in six left out.
pub fn unsettled(take fitting: Fitting, seed: u32) -> Fitting {
  var rng = random.new(Int(seed) + 1)
  for (measure, least, most) in tight_spots {
    if fitting.entries.has(measure) {
      fitting.entries[measure] = "{least + rng.below(most - least + 1)}"
    }

    for _, edit place in fitting.places {
      if place.entries.has(measure) {
        place.entries[measure] = "{least + rng.below(most - least + 1)}"
      }
    }
  }

  for measure in Group.body.measures() {
    if rng.below(6) == 0 { fitting.entries[measure] = "" }
  }

  fitting
}

pub fn every_option() -> List<Choice> {
  Cushion.all.map(it => Choice.cushion(it))
    + seat_widths.map(it => Choice.seat_width(it))
    + seat_depths.map(it => Choice.seat_depth(it))
    + frame_heights.map(it => Choice.frame_height(it))
    + Wheels.all.map(it => Choice.wheels(it))
    + Armrests.all.map(it => Choice.armrests(it))
    + Footrests.all.map(it => Choice.footrests(it))
}

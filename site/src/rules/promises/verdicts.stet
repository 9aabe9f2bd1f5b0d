// Just when a chair fits, and when a table, a door or a bed is usable, to the millimeter.
import ../checks { Topic, check }
import ../fitting { Fitting }
import ../measures { Measure, number_typed }
import ../seated { Seated }
import ../verdict { verdict }
import ./each_check {
  gaps_are_checked_against_the_chosen_clearance, sizes_and_loads_are_checked_as_measured,
}
import ./heights {
  checks_at_a_table_use_the_compressed_cushion, checks_in_the_chair_use_the_compressed_cushion,
}
import ./raw { cushion_top, has_all, has_plates_down, taken, under_feet }
import ./turns { a_turn_is_checked_against_the_corridor_that_it_needs, suits_approach }

pub proof fn a_chair_fits_just_when_it_suits_the_sitter(seated: Seated) {
  claim verdict(:body, seated).is_clear() == suits_sitter(seated)

  prove verdict(:body, seated).is_clear()
    == (passes(:floor, seated)
      and passes(:plates, seated)
      and passes(:feet_free, seated)
      and passes(:feet_carried, seated)
      and passes(:rims, seated)
      and passes(:reach, seated)
      and passes(:hips, seated)
      and passes(:thighs, seated)
      and passes(:elbows, seated)
      and passes(:cushion_load, seated)
      and passes(:frame_load, seated))

  checks_in_the_chair_use_the_compressed_cushion(seated)
  sizes_and_loads_are_checked_as_measured(seated)
}

spec fn suits_sitter(seated: Seated) -> Bool {
  chair = seated.chair
  seat = cushion_top(seated)
  sole = seat - taken(seated, :lower_leg)
  elbow = seat + taken(seated, :elbow_height)
  palm = seat + taken(seated, :shoulder_height) - taken(seated, :arm_length)
  feet_are_placed = if seated.mobility is :feet | :both {
    -30 <= sole <= 0 and chair.footrests != :footboard
  } else {
    -30 <= sole - chair.plate_height <= 0 and chair.footrests != :without
  }

  hands_reach = chair.wheels != :transit
    and has_all(seated, [:shoulder_height, :arm_length])
    and 70 <= chair.wheels.diameter - 35 - palm <= 200
  has_all(seated, [:weight, :lower_leg, :elbow_height, :hip_width, :thigh_length])
    and feet_are_placed
    and (hands_reach or seated.mobility is :feet | :pushed)
    and 20 <= chair.seat_width - taken(seated, :hip_width) <= 60
    and 25 <= taken(seated, :thigh_length) - chair.seat_depth <= 75
    and -10 <= chair.frame_height + chair.armrest_height - elbow <= 30
    and taken(seated, :weight) <= chair.cushion.rated_load
    and taken(seated, :weight) <= if chair.seat_width >= 500 { 160 } else { 125 }
}

pub proof fn a_table_is_usable_just_when_it_has_the_clearance(seated: Seated) {
  claim verdict(:table, seated).is_clear() == suits_table(seated)

  prove verdict(:table, seated).is_clear()
    == (passes(:knees, seated)
      and passes(:armrests, seated)
      and passes(:table_legs, seated)
      and passes(:toes, seated)
      and passes(:eating, seated))

  checks_at_a_table_use_the_compressed_cushion(seated)
  gaps_are_checked_against_the_chosen_clearance(seated)
}

spec fn suits_table(seated: Seated) -> Bool {
  chair = seated.chair
  clearance = taken(seated, :table_clearance)
  ceiling = taken(seated, :underside) - clearance
  far_end = 350 + taken(seated, :free_depth) - clearance
  support = under_feet(seated)
  has_all(seated, [:weight, :lower_leg, :thigh_thickness, :thigh_length, :shoe_length])
    and has_all(seated, [:elbow_height, :underside, :table_top, :free_depth, :table_clearance])
    and cushion_top(seated) + taken(seated, :thigh_thickness) <= ceiling
    and support + taken(seated, :lower_leg) + taken(seated, :thigh_thickness) <= ceiling
    and (chair.frame_height + chair.armrest_height <= ceiling
      or chair.armrests.length + clearance <= 350)
    and taken(seated, :thigh_length) + taken(seated, :shoe_length) <= far_end
    and chair.seat_depth + taken(seated, :shoe_length) <= far_end
    and (not has_plates_down(seated) or chair.seat_depth + 200 <= far_end)
    and passes_between(seated, :leg_gap, :table_clearance)
    and taken(seated, :table_top) <= cushion_top(seated) + taken(seated, :elbow_height) + 120
}

pub proof fn a_door_is_usable_just_when_it_has_the_clearance(seated: Seated) {
  claim verdict(:door, seated).is_clear() == suits_door(seated)

  prove verdict(:door, seated).is_clear()
    == (passes(:doorway, seated)
      and passes(:threshold, seated)
      and passes(:turning_in, seated)
      and passes(:turning_out, seated))

  a_turn_is_checked_against_the_corridor_that_it_needs(seated)
}

spec fn suits_door(seated: Seated) -> Bool {
  passes_between(seated, :opening, :door_clearance)
    and seated.readings.has(:threshold)
    and taken(seated, :threshold) <= 15
    and suits_approach(seated)
}

// This goes the whole way, from the text in a door's fields to its scene's verdict.
pub proof fn nobody_is_sent_through_a_door_that_is_too_narrow(fitting: Fitting, at: Size) {
  require at < fitting.places.size

  spec place = fitting.places[fitting.places.keys()[at]]
  spec scene = fitting.scenes()[at + 1]
  spec wheels = fitting.chair.seat_width + fitting.chair.wheels.adds

  claim if place.kind == :door and scene.verdict().is_clear() {
    number_typed(place.entries, :opening) is some(opening)
      and number_typed(fitting.entries, :door_clearance) is some(clearance)
      and number_typed(fitting.entries, :elbow_width) is some(elbows)
      and number_typed(fitting.entries, :hip_width) is some(hips)
      and max(wheels, max(elbows, hips)) + 2 * clearance <= opening
  }

  prove fitting.is_scene_of(place, scene)
  a_door_is_usable_just_when_it_has_the_clearance(scene.seated)
}

pub proof fn a_bed_is_usable_just_when_the_way_across_is_level_and_clear(seated: Seated) {
  claim if taken(seated, :bed_lowest) <= taken(seated, :bed_highest)
      or not seated.readings.has(:bed_highest) {
    verdict(:bed, seated).is_clear() == suits_bed(seated)
  }
}

spec fn suits_bed(seated: Seated) -> Bool {
  has_all(seated, [:weight, :bed_lowest, :bed_highest])
    and taken(seated, :bed_lowest) - 25 <= cushion_top(seated) <= taken(seated, :bed_highest) + 25
    and seated.chair.armrests != :fixed
    and seated.chair.footrests != :footboard
}

// Whether the chair and all of its sitter have the clearance on both sides of them.
spec fn passes_between(seated: Seated, gap: Measure, clearance: Measure) -> Bool {
  room = taken(seated, gap) - 2 * taken(seated, clearance)
  wheels = seated.chair.wheels
  hands = if seated.mobility.uses_hands and wheels.has_rims { 50 } else { 0 }
  has_all(seated, [gap, clearance, :elbow_width, :hip_width])
    and seated.chair.seat_width + wheels.adds + hands <= room
    and taken(seated, :elbow_width) <= room
    and taken(seated, :hip_width) <= room
}

// The proofs use this to take a verdict apart into its checks. No claim does.
spec fn passes(topic: Topic, seated: Seated) -> Bool {
  not topic.applies_to(seated) or (check(topic, seated) is some(outcome) and outcome.is_fine())
}

// A missing measurement shows as unchecked.
import ../fitting { Fitting }
import ../measures { Measure, number_typed }
import ../seated { Seated }
import ../verdict { verdict }
import ./turns { turn_measures }

pub proof fn unmeasured_furniture_is_unchecked(seated: Seated, measure: Measure) {
  require measure.group is :table | :door | :bed and not seated.readings.has(measure)
  require measure != :corridor or seated.approach != :straight
  claim verdict(measure.group, seated).unchecked > 0
}

pub proof fn a_missing_clearance_leaves_tables_or_doors_unchecked(seated: Seated) {
  claim if not seated.readings.has(:table_clearance) { verdict(:table, seated).unchecked > 0 }
  claim if not seated.readings.has(:door_clearance) { verdict(:door, seated).unchecked > 0 }
}

// The rest go the whole way, from the text in a place's fields to its scene's verdict.
pub proof fn a_place_with_a_bad_field_is_unchecked(fitting: Fitting, at: Size, measure: Measure) {
  require at < fitting.places.size

  spec place = fitting.places[fitting.places.keys()[at]]
  spec scene = fitting.scenes()[at + 1]
  spec is_needed =
    measure.group == place.kind.group and (measure != :corridor or place.approach != :straight)

  claim if is_needed and number_typed(place.entries, measure) is none {
    scene.verdict().unchecked > 0
  }

  if is_needed and not scene.seated.readings.has(measure) {
    unmeasured_furniture_is_unchecked(scene.seated, measure)
  }
}

pub proof fn a_door_is_unchecked_until_its_approach_is_said_and_measured(
  fitting: Fitting,
  at: Size,
) {
  require at < fitting.places.size

  spec place = fitting.places[fitting.places.keys()[at]]
  spec scene = fitting.scenes()[at + 1]
  spec lacks_a_measurement = any measure in turn_measures {
    number_typed(if measure.group == :door { place.entries } else { fitting.entries }, measure)
      is none
  }

  claim if place.kind == :door
      and (place.approach == :not_said or (place.approach == :turn and lacks_a_measurement)) {
    scene.verdict().unchecked > 0
  }

  prove fitting.is_scene_of(place, scene)
}

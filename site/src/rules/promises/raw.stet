// What the claims in this folder share. They all start again from the tape measure and the range's
// own figures, and use none of the sums in seated.stet, turn.stet or checks.stet, so that a slip
// there can't hide here. README.md says which file has the claims behind each rule.
import ../checks { Topic, check }
import ../measures { Measure }
import ../seated { Seated }

// Each claim that uses this also says that the measurement is there.
pub spec fn taken(seated: Seated, measure: Measure) -> Int { seated.readings.get(measure) else 0 }

pub spec fn has_all(seated: Seated, measures: [Measure]) -> Bool {
  every measure in measures { seated.readings.has(measure) }
}

pub spec fn cushion_top(seated: Seated) -> Int {
  cushion = seated.chair.cushion
  sinking = min(taken(seated, :weight) * cushion.softness / 100, cushion.thickness * 4 / 5)
  seated.chair.frame_height + cushion.thickness - sinking
}

// Someone who pushes with their feet swings their plates aside, if they swing.
pub spec fn has_plates_down(seated: Seated) -> Bool {
  match seated.chair.footrests {
    :without => false
    :swing_away => seated.mobility is :hands | :pushed
    :footboard => true
  }
}

pub spec fn under_feet(seated: Seated) -> Int {
  if has_plates_down(seated) { seated.chair.plate_height } else { 0 }
}

// Whether the check is made just when these measurements are there, and then gives this amount, and
// passes just when the amount is from `least` to `most`. A limit that's none doesn't apply.
pub spec fn gauges(
  topic: Topic,
  seated: Seated,
  needed: [Measure],
  amount: Int,
  least: Int?,
  most: Int?,
) -> Bool {
  outcome = check(topic, seated) else return not has_all(seated, needed)
  has_all(seated, needed)
    and outcome is :measured(gauge)
    and gauge.amount == amount
    and gauge.least == least
    and gauge.most == most
    and outcome.is_fine() == ((least else amount) <= amount <= (most else amount))
}

// Whether the check is always made, and passes just when the chair has the right part.
pub spec fn finds_part(topic: Topic, seated: Seated, is_right: Bool) -> Bool {
  check(topic, seated) is some(outcome) and outcome.is_fine() == is_right
}

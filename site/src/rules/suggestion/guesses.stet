// Chairs for the search to start from, which change several parts at once. Each is weighed like any
// other, so a poor guess can't break a rule.
import ../chair {
  Armrests, Chair, Footrests, Wheels, armrest_heights, frame_heights, plate_heights, seat_depths,
  seat_widths,
}
import ../checks { least_behind_knees }
import ../seated { Seated }
import ./offer { seating_concerns, sits_worse }

// The seat that suits the sitter may cost too many doors, so the present width is tried too.
pub fn first_guesses(now: Seated) -> List<Chair> {
  base = chair_with_seat_to_suit(now)
  var found = chairs_with_seat_of(base, now)
  if base.seat_width != now.chair.seat_width {
    found.extend(chairs_with_seat_of(Chair { ..base, seat_width: now.chair.seat_width }, now))
  }

  found
}

// Their chair, with the narrowest seat that best suits the hips and the weight, since the width
// decides the frame, and the deepest that stays clear of the knees, or else the shallowest.
fn chair_with_seat_to_suit(now: Seated) -> Chair {
  var chair = now.chair
  if now.readings.has(:hip_width) {
    widths = seat_widths.map(seat_width => Chair { ..now.chair, seat_width })
    chair = widths.min_by(it => (sits_worse(it, now), seating_concerns(it, now))) else now.chair
  }

  if now.amount(:thigh_length) is some(thigh) {
    deepest = thigh - least_behind_knees
    chair.seat_depth = seat_depths.last_where(it => it <= deepest) else seat_depths[0]
  }

  chair
}

// A chair for every frame and every kind of part, each with this seat, and with its rests set to
// suit the sitter.
fn chairs_with_seat_of(base: Chair, now: Seated) -> List<Chair> {
  var found = List<Chair>()
  for frame_height in frame_heights {
    framed = chair_with_rests_to_suit(now.in_chair(Chair { ..base, frame_height }))
    for wheels in Wheels.all {
      for armrests in Armrests.all {
        found.extend(Footrests.all.map(footrests => Chair {
          ..framed,
          wheels,
          armrests,
          footrests,
        }))
      }
    }
  }

  found
}

// Their chair, with the armrests at the elbows and the footplates at the soles, as far as they go.
fn chair_with_rests_to_suit(seated: Seated) -> Chair {
  var chair = seated.chair
  if seated.elbow() is some(elbow) {
    above_frame = elbow - chair.frame_height
    chair.armrest_height =
      armrest_heights.last_where(it => it <= above_frame) else armrest_heights[0]
  }

  if seated.hanging_sole() is some(sole) {
    highest = plate_heights[plate_heights.size - 1]
    chair.plate_height = plate_heights.first_where(it => it >= sole) else highest
  }

  chair
}

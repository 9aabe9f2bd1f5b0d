// A turn is checked against the corridor that it needs, and a usable one clears the walls and the
// door's frame.
import ../measures { Measure }
import ../seated { Seated }
import ../turn { End, root }
import ../verdict { verdict }
import ./raw { gauges, has_all, has_plates_down, taken }
import ./verdicts { a_door_is_usable_just_when_it_has_the_clearance }

pub const turn_measures: List<Measure> = [
  :corridor, :opening, :door_clearance, :hip_width, :elbow_width, :thigh_length, :shoe_length,
]

pub spec fn front_reach(seated: Seated) -> Int {
  toes = max(taken(seated, :thigh_length), seated.chair.seat_depth) + taken(seated, :shoe_length)
  plates = if has_plates_down(seated) { seated.chair.seat_depth + 200 } else { 0 }
  max(toes, plates) - 60
}

pub spec fn back_reach(seated: Seated) -> Int {
  if seated.mobility == :pushed { 530 } else { max(seated.chair.wheels.diameter / 2, 230) }
}

spec fn half_width(seated: Seated) -> Int {
  chair = seated.chair
  hands = if seated.mobility.uses_hands and chair.wheels.has_rims { 50 } else { 0 }
  body = max(taken(seated, :elbow_width), taken(seated, :hip_width))
  (max(chair.seat_width + chair.wheels.adds + hands, body) + 1) / 2
}

pub spec fn swing(seated: Seated, reach: Int) -> Int {
  root(reach * reach + half_width(seated) * half_width(seated)) + taken(seated, :door_clearance)
}

pub spec fn tucked_swing(seated: Seated, reach: Int) -> Int {
  (radius, jamb) = (swing(seated, reach), taken(seated, :opening) / 2)
  max(root(radius * radius - jamb * jamb), half_width(seated) + taken(seated, :door_clearance))
}

spec fn to_turn_in(seated: Seated) -> Int {
  tucked_swing(seated, front_reach(seated)) + swing(seated, back_reach(seated))
}

spec fn to_turn_out(seated: Seated) -> Int {
  tucked_swing(seated, back_reach(seated)) + swing(seated, front_reach(seated))
}

pub spec fn suits_approach(seated: Seated) -> Bool {
  match seated.approach {
    :not_said => false
    :straight => true
    :turn => has_all(seated, turn_measures)
      and max(to_turn_in(seated), to_turn_out(seated)) <= taken(seated, :corridor)
  }
}

pub proof fn a_turn_is_checked_against_the_corridor_that_it_needs(seated: Seated) {
  spec corridor = taken(seated, :corridor)

  claim if seated.approach == :turn {
    gauges(:turning_in, seated, turn_measures, corridor, to_turn_in(seated), none)
      and gauges(:turning_out, seated, turn_measures, corridor, to_turn_out(seated), none)
  }

  swings_are_as_measured(seated, :front)
  swings_are_as_measured(seated, :back)
}

proof fn swings_are_as_measured(seated: Seated, end: End) {
  spec reach = if end == :front { front_reach(seated) } else { back_reach(seated) }

  claim if has_all(seated, turn_measures) {
    turn.swing(end, seated) == swing(seated, reach)
      and turn.tucked_swing(end, seated) == tucked_swing(seated, reach)
  }
}

// Whether an end's corners keep the clearance from something whose distance from the axle is this.
spec fn keeps_clear(seated: Seated, reach: Int, distance: Int) -> Bool {
  room = distance - taken(seated, :door_clearance)
  room >= 0 and room * room >= reach * reach + half_width(seated) * half_width(seated)
}

// This shows a spot to turn on, and judges it by distances alone, with no root to round.
pub proof fn nobody_hits_a_wall_or_a_jamb_in_a_usable_turn(seated: Seated, is_going_in: Bool) {
  require seated.approach == :turn and verdict(:door, seated).is_clear()

  spec near = if is_going_in { front_reach(seated) } else { back_reach(seated) }
  spec far = if is_going_in { back_reach(seated) } else { front_reach(seated) }
  spec from_wall = tucked_swing(seated, near)
  spec to_jamb = taken(seated, :opening) / 2
  spec radius = swing(seated, near)

  claim has_all(seated, turn_measures)
  claim from_wall >= half_width(seated) + taken(seated, :door_clearance)
  claim keeps_clear(seated, far, taken(seated, :corridor) - from_wall)
  claim keeps_clear(seated, near, radius)
    and from_wall * from_wall + to_jamb * to_jamb >= radius * radius

  a_door_is_usable_just_when_it_has_the_clearance(seated)
  squares_keep_their_order(
    swing(seated, far) - taken(seated, :door_clearance),
    taken(seated, :corridor) - from_wall - taken(seated, :door_clearance),
  )
  squares_keep_their_order(root(radius * radius - to_jamb * to_jamb), from_wall)
}

pub proof fn squares_keep_their_order(small: Int, large: Int) {
  claim if 0 <= small <= large { small * small <= large * large }
}

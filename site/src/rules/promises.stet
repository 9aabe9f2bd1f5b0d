// What someone who reads a verdict can rely on. These start again from the tape measure and the
// range's own figures, and use none of the sums in seated.stet, turn.stet or checks.stet, so that a
// slip there can't hide here.
import ./chair { Chair }
import ./checks { Topic, check }
import ./fitting { Fitting }
import ./measures { Group, Measure, number_typed }
import ./seated { Seated }
import ./turn { End, root }
import ./verdict { Finding, findings, verdict }

// Each claim that uses this also says that the measurement is there.
spec fn taken(seated: Seated, measure: Measure) -> Int { seated.readings.get(measure) else 0 }

spec fn has_all(seated: Seated, measures: [Measure]) -> Bool {
  every measure in measures { seated.readings.has(measure) }
}

spec fn cushion_top(seated: Seated) -> Int {
  cushion = seated.chair.cushion
  sinking = min(taken(seated, :weight) * cushion.softness / 100, cushion.thickness * 4 / 5)
  seated.chair.frame_height + cushion.thickness - sinking
}

// Someone who pushes with their feet swings their plates aside, if they swing.
spec fn has_plates_down(seated: Seated) -> Bool {
  match seated.chair.footrests {
    :without => false
    :swing_away => seated.mobility is :hands | :pushed
    :footboard => true
  }
}

spec fn under_feet(seated: Seated) -> Int {
  if has_plates_down(seated) { seated.chair.plate_height } else { 0 }
}

// Whether the check is made just when these measurements are there, and then gives this amount, and
// passes just when the amount is from `least` to `most`. A limit that's none doesn't apply.
spec fn gauges(
  topic: Topic,
  seated: Seated,
  needed: [Measure],
  amount: Int,
  least: Int?,
  most: Int?,
) -> Bool {
  outcome = check(topic, seated) else return not has_all(seated, needed)
  has_all(seated, needed)
    and outcome is :measured(gauge)
    and gauge.amount == amount
    and gauge.least == least
    and gauge.most == most
    and outcome.is_fine() == ((least else amount) <= amount <= (most else amount))
}

// Whether the check is always made, and passes just when the chair has the right part.
spec fn finds_part(topic: Topic, seated: Seated, is_right: Bool) -> Bool {
  check(topic, seated) is some(outcome) and outcome.is_fine() == is_right
}

// Whether the chair and all of its sitter have the clearance on both sides of them.
spec fn passes_between(seated: Seated, gap: Measure, clearance: Measure) -> Bool {
  room = taken(seated, gap) - 2 * taken(seated, clearance)
  wheels = seated.chair.wheels
  hands = if seated.mobility.uses_hands and wheels.has_rims { 50 } else { 0 }
  has_all(seated, [gap, clearance, :elbow_width, :hip_width])
    and seated.chair.seat_width + wheels.adds + hands <= room
    and taken(seated, :elbow_width) <= room
    and taken(seated, :hip_width) <= room
}

// The proofs use this to take a verdict apart into its checks. No claim does.
spec fn passes(topic: Topic, seated: Seated) -> Bool {
  not topic.applies_to(seated) or (check(topic, seated) is some(outcome) and outcome.is_fine())
}

const turn_measures: List<Measure> = [
  :corridor, :opening, :door_clearance, :hip_width, :elbow_width, :thigh_length, :shoe_length,
]

spec fn front_reach(seated: Seated) -> Int {
  toes = max(taken(seated, :thigh_length), seated.chair.seat_depth) + taken(seated, :shoe_length)
  plates = if has_plates_down(seated) { seated.chair.seat_depth + 200 } else { 0 }
  max(toes, plates) - 60
}

spec fn back_reach(seated: Seated) -> Int {
  if seated.mobility == :pushed { 530 } else { max(seated.chair.wheels.diameter / 2, 230) }
}

spec fn half_width(seated: Seated) -> Int {
  chair = seated.chair
  hands = if seated.mobility.uses_hands and chair.wheels.has_rims { 50 } else { 0 }
  body = max(taken(seated, :elbow_width), taken(seated, :hip_width))
  (max(chair.seat_width + chair.wheels.adds + hands, body) + 1) / 2
}

spec fn swing(seated: Seated, reach: Int) -> Int {
  root(reach * reach + half_width(seated) * half_width(seated)) + taken(seated, :door_clearance)
}

spec fn tucked_swing(seated: Seated, reach: Int) -> Int {
  (radius, jamb) = (swing(seated, reach), taken(seated, :opening) / 2)
  max(root(radius * radius - jamb * jamb), half_width(seated) + taken(seated, :door_clearance))
}

spec fn to_turn_in(seated: Seated) -> Int {
  tucked_swing(seated, front_reach(seated)) + swing(seated, back_reach(seated))
}

spec fn to_turn_out(seated: Seated) -> Int {
  tucked_swing(seated, back_reach(seated)) + swing(seated, front_reach(seated))
}

spec fn suits_approach(seated: Seated) -> Bool {
  match seated.approach {
    :not_said => false
    :straight => true
    :turn => has_all(seated, turn_measures)
      and max(to_turn_in(seated), to_turn_out(seated)) <= taken(seated, :corridor)
  }
}

spec fn suits_door(seated: Seated) -> Bool {
  passes_between(seated, :opening, :door_clearance)
    and seated.readings.has(:threshold)
    and taken(seated, :threshold) <= 15
    and suits_approach(seated)
}

spec fn suits_table(seated: Seated) -> Bool {
  chair = seated.chair
  clearance = taken(seated, :table_clearance)
  ceiling = taken(seated, :underside) - clearance
  far_end = 350 + taken(seated, :free_depth) - clearance
  support = under_feet(seated)
  has_all(seated, [:weight, :lower_leg, :thigh_thickness, :thigh_length, :shoe_length])
    and has_all(seated, [:elbow_height, :underside, :table_top, :free_depth, :table_clearance])
    and cushion_top(seated) + taken(seated, :thigh_thickness) <= ceiling
    and support + taken(seated, :lower_leg) + taken(seated, :thigh_thickness) <= ceiling
    and (chair.frame_height + chair.armrest_height <= ceiling
      or chair.armrests.length + clearance <= 350)
    and taken(seated, :thigh_length) + taken(seated, :shoe_length) <= far_end
    and chair.seat_depth + taken(seated, :shoe_length) <= far_end
    and (not has_plates_down(seated) or chair.seat_depth + 200 <= far_end)
    and passes_between(seated, :leg_gap, :table_clearance)
    and taken(seated, :table_top) <= cushion_top(seated) + taken(seated, :elbow_height) + 120
}

spec fn suits_bed(seated: Seated) -> Bool {
  has_all(seated, [:weight, :bed_lowest, :bed_highest])
    and taken(seated, :bed_lowest) - 25 <= cushion_top(seated) <= taken(seated, :bed_highest) + 25
    and seated.chair.armrests != :fixed
    and seated.chair.footrests != :footboard
}

spec fn suits_sitter(seated: Seated) -> Bool {
  chair = seated.chair
  seat = cushion_top(seated)
  sole = seat - taken(seated, :lower_leg)
  elbow = seat + taken(seated, :elbow_height)
  palm = seat + taken(seated, :shoulder_height) - taken(seated, :arm_length)
  feet_are_placed = if seated.mobility is :feet | :both {
    -30 <= sole <= 0 and chair.footrests != :footboard
  } else {
    -30 <= sole - chair.plate_height <= 0 and chair.footrests != :without
  }

  hands_reach = chair.wheels != :transit
    and has_all(seated, [:shoulder_height, :arm_length])
    and 70 <= chair.wheels.diameter - 35 - palm <= 200
  has_all(seated, [:weight, :lower_leg, :elbow_height, :hip_width, :thigh_length])
    and feet_are_placed
    and (hands_reach or seated.mobility is :feet | :pushed)
    and 20 <= chair.seat_width - taken(seated, :hip_width) <= 60
    and 25 <= taken(seated, :thigh_length) - chair.seat_depth <= 75
    and -10 <= chair.frame_height + chair.armrest_height - elbow <= 30
    and taken(seated, :weight) <= chair.cushion.rated_load
    and taken(seated, :weight) <= if chair.seat_width >= 500 { 160 } else { 125 }
}

pub proof fn heights_include_the_compressed_cushion(seated: Seated) {
  spec seat = cushion_top(seated)
  claim if seated.seat_height() is some(height) { height == seat }
  claim if seated.hanging_sole() is some(height) { height == seat - taken(seated, :lower_leg) }
  claim if seated.elbow() is some(height) { height == seat + taken(seated, :elbow_height) }
  claim if seated.shoulder() is some(height) { height == seat + taken(seated, :shoulder_height) }
  claim if seated.hanging_palm() is some(height) {
    height == seat + taken(seated, :shoulder_height) - taken(seated, :arm_length)
  }

  claim if seated.knee_top() is some(height) {
    support = under_feet(seated)
    has_all(seated, [:weight, :lower_leg, :thigh_thickness])
      and height == max(seat, support + taken(seated, :lower_leg)) + taken(seated, :thigh_thickness)
  }
}

pub proof fn checks_in_the_chair_use_the_compressed_cushion(seated: Seated) {
  spec chair = seated.chair
  spec sole = cushion_top(seated) - taken(seated, :lower_leg)
  spec elbow = cushion_top(seated) + taken(seated, :elbow_height)
  spec palm = cushion_top(seated) + taken(seated, :shoulder_height) - taken(seated, :arm_length)
  spec armrest = chair.frame_height + chair.armrest_height
  spec rim = chair.wheels.diameter - 35

  claim gauges(:floor, seated, [:weight, :lower_leg], sole, -30, 0)
  claim gauges(:plates, seated, [:weight, :lower_leg], sole - chair.plate_height, -30, 0)
  claim gauges(:elbows, seated, [:weight, :elbow_height], armrest - elbow, -10, 30)
  claim gauges(:reach, seated, [:weight, :shoulder_height, :arm_length], rim - palm, 70, 200)
}

pub proof fn checks_at_a_table_use_the_compressed_cushion(seated: Seated) {
  spec support = under_feet(seated)
  spec under_thigh = max(cushion_top(seated), support + taken(seated, :lower_leg))
  spec over_knees = taken(seated, :underside) - under_thigh - taken(seated, :thigh_thickness)
  spec over_elbows = taken(seated, :table_top) - cushion_top(seated) - taken(seated, :elbow_height)

  claim gauges(
    :knees,
    seated,
    [:weight, :lower_leg, :thigh_thickness, :underside, :table_clearance],
    over_knees,
    taken(seated, :table_clearance),
    none,
  )
  claim gauges(:eating, seated, [:weight, :elbow_height, :table_top], over_elbows, none, 120)
}

pub proof fn the_check_at_a_bed_uses_the_compressed_cushion(seated: Seated) {
  spec seat = cushion_top(seated)
  spec lowest = taken(seated, :bed_lowest)
  spec highest = taken(seated, :bed_highest)
  spec step = if seat < lowest {
    seat - lowest
  } else if seat > highest {
    seat - highest
  } else {
    0
  }

  // A pair that's the wrong way round is never read, so the condition leaves out no fitting.
  claim if lowest <= highest or not has_all(seated, [:bed_lowest, :bed_highest]) {
    gauges(:transfer, seated, [:weight, :bed_lowest, :bed_highest], step, -25, 25)
  }
}

pub proof fn sizes_and_loads_are_checked_as_measured(seated: Seated) {
  spec chair = seated.chair
  spec beside_hips = chair.seat_width - taken(seated, :hip_width)
  spec behind_knees = taken(seated, :thigh_length) - chair.seat_depth
  spec weight = taken(seated, :weight)
  spec frame_rating = if chair.seat_width >= 500 { 160 } else { 125 }

  claim gauges(:hips, seated, [:hip_width], beside_hips, 20, 60)
  claim gauges(:thighs, seated, [:thigh_length], behind_knees, 25, 75)
  claim gauges(:cushion_load, seated, [:weight], weight, none, chair.cushion.rated_load)
  claim gauges(:frame_load, seated, [:weight], weight, none, frame_rating)
  claim gauges(:threshold, seated, [:threshold], taken(seated, :threshold), none, 15)
}

pub proof fn gaps_are_checked_against_the_chosen_clearance(seated: Seated) {
  spec chair = seated.chair
  spec hands = if seated.mobility.uses_hands and chair.wheels.has_rims { 50 } else { 0 }
  spec body = max(taken(seated, :elbow_width), taken(seated, :hip_width))
  spec width = max(chair.seat_width + chair.wheels.adds + hands, body)
  spec toes = max(taken(seated, :thigh_length), chair.seat_depth) + taken(seated, :shoe_length)
  spec plates = if has_plates_down(seated) { chair.seat_depth + 200 } else { 0 }
  spec over_arms = taken(seated, :underside) - chair.frame_height - chair.armrest_height

  claim gauges(
    :doorway,
    seated,
    [:hip_width, :elbow_width, :opening, :door_clearance],
    (taken(seated, :opening) - width).floor_div(2),
    taken(seated, :door_clearance),
    none,
  )
  claim gauges(
    :table_legs,
    seated,
    [:hip_width, :elbow_width, :leg_gap, :table_clearance],
    (taken(seated, :leg_gap) - width).floor_div(2),
    taken(seated, :table_clearance),
    none,
  )
  claim gauges(
    :toes,
    seated,
    [:thigh_length, :shoe_length, :free_depth, :table_clearance],
    350 + taken(seated, :free_depth) - max(toes, plates),
    taken(seated, :table_clearance),
    none,
  )
  claim gauges(
    :armrests,
    seated,
    [:underside, :table_clearance],
    if chair.armrests.length < 350 {
      max(over_arms, 350 - chair.armrests.length)
    } else {
      over_arms
    },
    taken(seated, :table_clearance),
    none,
  )
}

pub proof fn a_turn_is_checked_against_the_corridor_that_it_needs(seated: Seated) {
  spec corridor = taken(seated, :corridor)

  claim if seated.approach == :turn {
    gauges(:turning_in, seated, turn_measures, corridor, to_turn_in(seated), none)
      and gauges(:turning_out, seated, turn_measures, corridor, to_turn_out(seated), none)
  }

  swings_are_as_measured(seated, :front)
  swings_are_as_measured(seated, :back)
}

proof fn swings_are_as_measured(seated: Seated, end: End) {
  spec reach = if end == :front { front_reach(seated) } else { back_reach(seated) }

  claim if has_all(seated, turn_measures) {
    turn.swing(end, seated) == swing(seated, reach)
      and turn.tucked_swing(end, seated) == tucked_swing(seated, reach)
  }
}

// A verdict can't show this, since one concern is enough to make it right while another is lost.
pub proof fn no_check_is_left_out(seated: Seated, topic: Topic) {
  spec uses_feet = seated.mobility is :feet | :both
  spec uses_hands = seated.mobility is :hands | :both
  spec has_plates = seated.chair.footrests != :without
  spec has_rims = seated.chair.wheels != :transit
  spec matters = match topic {
    :floor => uses_feet or not has_plates
    :plates => has_plates_down(seated)
    :feet_free => uses_feet and has_plates
    :feet_carried => not uses_feet and not has_plates
    :rims => uses_hands and not has_rims
    :reach => uses_hands and has_rims
    :turning_in | :turning_out => seated.approach is :turn | :not_said
    else => true
  }

  spec group = match topic {
    :knees | :armrests | :table_legs | :toes | :eating => Group.table
    :doorway | :threshold | :turning_in | :turning_out => Group.door
    :transfer | :armrest_away | :footrest_away => Group.bed
    else => Group.body
  }

  claim findings(group, seated).has(Finding { topic, outcome: check(topic, seated) }) == matters
}

pub proof fn a_part_that_is_missing_or_in_the_way_is_a_concern(seated: Seated) {
  spec chair = seated.chair
  claim finds_part(:rims, seated, chair.wheels != :transit)
  claim finds_part(:feet_carried, seated, chair.footrests != :without)
  claim finds_part(:feet_free, seated, chair.footrests != :footboard)
  claim finds_part(:footrest_away, seated, chair.footrests != :footboard)
  claim finds_part(:armrest_away, seated, chair.armrests != :fixed)
}

pub proof fn plates_that_are_swung_aside_are_as_no_footrests(seated: Seated, topic: Topic) {
  require seated.mobility is :feet | :both and seated.chair.footrests == :swing_away

  spec bare = Seated { ..seated, chair: Chair { ..seated.chair, footrests: :without } }

  claim seated.knee_top() == bare.knee_top() and seated.front() == bare.front()
  claim topic.applies_to(seated) == (topic.applies_to(bare) or topic == :feet_free)
  claim if topic.applies_to(bare) { check(topic, seated) == check(topic, bare) }
  claim finds_part(:feet_free, seated, true)
}

pub proof fn a_door_is_usable_just_when_it_has_the_clearance(seated: Seated) {
  claim verdict(:door, seated).is_clear() == suits_door(seated)

  prove verdict(:door, seated).is_clear()
    == (passes(:doorway, seated)
      and passes(:threshold, seated)
      and passes(:turning_in, seated)
      and passes(:turning_out, seated))

  a_turn_is_checked_against_the_corridor_that_it_needs(seated)
}

// Whether an end's corners keep the clearance from something whose distance from the axle is this.
spec fn keeps_clear(seated: Seated, reach: Int, distance: Int) -> Bool {
  room = distance - taken(seated, :door_clearance)
  room >= 0 and room * room >= reach * reach + half_width(seated) * half_width(seated)
}

// This shows a spot to turn on, and judges it by distances alone, with no root to round.
pub proof fn nobody_hits_a_wall_or_a_jamb_in_a_usable_turn(seated: Seated, is_going_in: Bool) {
  require seated.approach == :turn and verdict(:door, seated).is_clear()

  spec near = if is_going_in { front_reach(seated) } else { back_reach(seated) }
  spec far = if is_going_in { back_reach(seated) } else { front_reach(seated) }
  spec from_wall = tucked_swing(seated, near)
  spec to_jamb = taken(seated, :opening) / 2
  spec radius = swing(seated, near)

  claim has_all(seated, turn_measures)
  claim from_wall >= half_width(seated) + taken(seated, :door_clearance)
  claim keeps_clear(seated, far, taken(seated, :corridor) - from_wall)
  claim keeps_clear(seated, near, radius)
    and from_wall * from_wall + to_jamb * to_jamb >= radius * radius

  a_door_is_usable_just_when_it_has_the_clearance(seated)
  squares_keep_their_order(
    swing(seated, far) - taken(seated, :door_clearance),
    taken(seated, :corridor) - from_wall - taken(seated, :door_clearance),
  )
  squares_keep_their_order(root(radius * radius - to_jamb * to_jamb), from_wall)
}

proof fn squares_keep_their_order(small: Int, large: Int) {
  claim if 0 <= small <= large { small * small <= large * large }
}

// Whether the two differ only by a wider corridor, a wider opening or a smaller clearance.
spec fn is_roomier(roomy: Seated, tight: Seated) -> Bool {
  roomy.chair == tight.chair
    and roomy.mobility == tight.mobility
    and roomy.approach == tight.approach
    and every measure: Measure {
      roomy.readings.has(measure) == tight.readings.has(measure) and match measure {
        :corridor | :opening => taken(roomy, measure) >= taken(tight, measure)
        :door_clearance | :table_clearance => taken(roomy, measure) <= taken(tight, measure)
        else => taken(roomy, measure) == taken(tight, measure)
      }
    }
}

proof fn more_room_never_widens_a_swing(tight: Seated, roomy: Seated, reach: Int) {
  require is_roomier(roomy, tight)
  claim swing(roomy, reach) <= swing(tight, reach)
  claim tucked_swing(roomy, reach) <= tucked_swing(tight, reach)

  (small, large) = (swing(roomy, reach), swing(tight, reach))
  squares_keep_their_order(small, large)
}

pub proof fn more_room_never_makes_a_concern(tight: Seated, roomy: Seated, topic: Topic) {
  require is_roomier(roomy, tight)
  claim if check(topic, tight) is some(before) and before.is_fine() {
    check(topic, roomy) is some(after) and after.is_fine()
  }

  if topic is :turning_in | :turning_out {
    prove front_reach(roomy) == front_reach(tight) and back_reach(roomy) == back_reach(tight)
    more_room_never_widens_a_swing(tight, roomy, front_reach(tight))
    more_room_never_widens_a_swing(tight, roomy, back_reach(tight))
    a_turn_is_checked_against_the_corridor_that_it_needs(tight)
    a_turn_is_checked_against_the_corridor_that_it_needs(roomy)
  }
}

pub proof fn a_table_is_usable_just_when_it_has_the_clearance(seated: Seated) {
  claim verdict(:table, seated).is_clear() == suits_table(seated)

  prove verdict(:table, seated).is_clear()
    == (passes(:knees, seated)
      and passes(:armrests, seated)
      and passes(:table_legs, seated)
      and passes(:toes, seated)
      and passes(:eating, seated))

  checks_at_a_table_use_the_compressed_cushion(seated)
  gaps_are_checked_against_the_chosen_clearance(seated)
}

pub proof fn a_bed_is_usable_just_when_the_way_across_is_level_and_clear(seated: Seated) {
  claim if taken(seated, :bed_lowest) <= taken(seated, :bed_highest)
      or not seated.readings.has(:bed_highest) {
    verdict(:bed, seated).is_clear() == suits_bed(seated)
  }
}

pub proof fn a_chair_fits_just_when_it_suits_the_sitter(seated: Seated) {
  claim verdict(:body, seated).is_clear() == suits_sitter(seated)

  prove verdict(:body, seated).is_clear()
    == (passes(:floor, seated)
      and passes(:plates, seated)
      and passes(:feet_free, seated)
      and passes(:feet_carried, seated)
      and passes(:rims, seated)
      and passes(:reach, seated)
      and passes(:hips, seated)
      and passes(:thighs, seated)
      and passes(:elbows, seated)
      and passes(:cushion_load, seated)
      and passes(:frame_load, seated))

  checks_in_the_chair_use_the_compressed_cushion(seated)
  sizes_and_loads_are_checked_as_measured(seated)
}

pub proof fn feet_never_dangle_in_a_chair_that_fits(seated: Seated) {
  require verdict(:body, seated).is_clear()

  spec sole = cushion_top(seated) - taken(seated, :lower_leg)

  claim has_all(seated, [:weight, :lower_leg])
  claim sole <= under_feet(seated)
  claim if seated.mobility.uses_feet { sole <= 0 }

  a_chair_fits_just_when_it_suits_the_sitter(seated)
}

pub proof fn unmeasured_furniture_is_unchecked(seated: Seated, measure: Measure) {
  require measure.group is :table | :door | :bed and not seated.readings.has(measure)
  require measure != :corridor or seated.approach != :straight
  claim verdict(measure.group, seated).unchecked > 0
}

pub proof fn a_missing_clearance_leaves_tables_or_doors_unchecked(seated: Seated) {
  claim if not seated.readings.has(:table_clearance) { verdict(:table, seated).unchecked > 0 }
  claim if not seated.readings.has(:door_clearance) { verdict(:door, seated).unchecked > 0 }
}

// The rest go the whole way, from the text in a place's fields to its scene's verdict.
pub proof fn a_place_with_a_bad_field_is_unchecked(fitting: Fitting, at: Size, measure: Measure) {
  require at < fitting.places.size

  spec place = fitting.places[fitting.places.keys()[at]]
  spec scene = fitting.scenes()[at + 1]
  spec is_needed =
    measure.group == place.kind.group and (measure != :corridor or place.approach != :straight)

  claim if is_needed and number_typed(place.entries, measure) is none {
    scene.verdict().unchecked > 0
  }

  if is_needed and not scene.seated.readings.has(measure) {
    unmeasured_furniture_is_unchecked(scene.seated, measure)
  }
}

pub proof fn a_door_is_unchecked_until_its_approach_is_said_and_measured(
  fitting: Fitting,
  at: Size,
) {
  require at < fitting.places.size

  spec place = fitting.places[fitting.places.keys()[at]]
  spec scene = fitting.scenes()[at + 1]
  spec lacks_a_measurement = any measure in turn_measures {
    number_typed(if measure.group == :door { place.entries } else { fitting.entries }, measure)
      is none
  }

  claim if place.kind == :door
      and (place.approach == :not_said or (place.approach == :turn and lacks_a_measurement)) {
    scene.verdict().unchecked > 0
  }

  prove fitting.is_scene_of(place, scene)
}

pub proof fn nobody_is_sent_through_a_door_that_is_too_narrow(fitting: Fitting, at: Size) {
  require at < fitting.places.size

  spec place = fitting.places[fitting.places.keys()[at]]
  spec scene = fitting.scenes()[at + 1]
  spec wheels = fitting.chair.seat_width + fitting.chair.wheels.adds

  claim if place.kind == :door and scene.verdict().is_clear() {
    number_typed(place.entries, :opening) is some(opening)
      and number_typed(fitting.entries, :door_clearance) is some(clearance)
      and number_typed(fitting.entries, :elbow_width) is some(elbows)
      and number_typed(fitting.entries, :hip_width) is some(hips)
      and max(wheels, max(elbows, hips)) + 2 * clearance <= opening
  }

  prove fitting.is_scene_of(place, scene)
  a_door_is_usable_just_when_it_has_the_clearance(scene.seated)
}

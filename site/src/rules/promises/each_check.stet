// Each check is made whenever it applies, and is held to its amount and its limits. Those that
// depend on the cushion are held to theirs in heights.stet, and the turns in turns.stet.
import ../checks { Topic, check }
import ../measures { Group }
import ../seated { Seated }
import ../verdict { Finding, findings }
import ./raw { finds_part, gauges, has_plates_down, taken }

// A verdict can't show this, since one concern is enough to make it right while another is lost.
pub proof fn no_check_is_left_out(seated: Seated, topic: Topic) {
  spec uses_feet = seated.mobility is :feet | :both
  spec uses_hands = seated.mobility is :hands | :both
  spec has_plates = seated.chair.footrests != :without
  spec has_rims = seated.chair.wheels != :transit
  spec matters = match topic {
    :floor => uses_feet or not has_plates
    :plates => has_plates_down(seated)
    :feet_free => uses_feet and has_plates
    :feet_carried => not uses_feet and not has_plates
    :rims => uses_hands and not has_rims
    :reach => uses_hands and has_rims
    :turning_in | :turning_out => seated.approach is :turn | :not_said
    else => true
  }

  spec group = match topic {
    :knees | :armrests | :table_legs | :toes | :eating => Group.table
    :doorway | :threshold | :turning_in | :turning_out => Group.door
    :transfer | :armrest_away | :footrest_away => Group.bed
    else => Group.body
  }

  claim findings(group, seated).has(Finding { topic, outcome: check(topic, seated) }) == matters
}

pub proof fn sizes_and_loads_are_checked_as_measured(seated: Seated) {
  spec chair = seated.chair
  spec beside_hips = chair.seat_width - taken(seated, :hip_width)
  spec behind_knees = taken(seated, :thigh_length) - chair.seat_depth
  spec weight = taken(seated, :weight)
  spec frame_rating = if chair.seat_width >= 500 { 160 } else { 125 }

  claim gauges(:hips, seated, [:hip_width], beside_hips, 20, 60)
  claim gauges(:thighs, seated, [:thigh_length], behind_knees, 25, 75)
  claim gauges(:cushion_load, seated, [:weight], weight, none, chair.cushion.rated_load)
  claim gauges(:frame_load, seated, [:weight], weight, none, frame_rating)
  claim gauges(:threshold, seated, [:threshold], taken(seated, :threshold), none, 15)
}

pub proof fn gaps_are_checked_against_the_chosen_clearance(seated: Seated) {
  spec chair = seated.chair
  spec hands = if seated.mobility.uses_hands and chair.wheels.has_rims { 50 } else { 0 }
  spec body = max(taken(seated, :elbow_width), taken(seated, :hip_width))
  spec width = max(chair.seat_width + chair.wheels.adds + hands, body)
  spec toes = max(taken(seated, :thigh_length), chair.seat_depth) + taken(seated, :shoe_length)
  spec plates = if has_plates_down(seated) { chair.seat_depth + 200 } else { 0 }
  spec over_arms = taken(seated, :underside) - chair.frame_height - chair.armrest_height

  claim gauges(
    :doorway,
    seated,
    [:hip_width, :elbow_width, :opening, :door_clearance],
    (taken(seated, :opening) - width).floor_div(2),
    taken(seated, :door_clearance),
    none,
  )
  claim gauges(
    :table_legs,
    seated,
    [:hip_width, :elbow_width, :leg_gap, :table_clearance],
    (taken(seated, :leg_gap) - width).floor_div(2),
    taken(seated, :table_clearance),
    none,
  )
  claim gauges(
    :toes,
    seated,
    [:thigh_length, :shoe_length, :free_depth, :table_clearance],
    350 + taken(seated, :free_depth) - max(toes, plates),
    taken(seated, :table_clearance),
    none,
  )
  claim gauges(
    :armrests,
    seated,
    [:underside, :table_clearance],
    if chair.armrests.length < 350 {
      max(over_arms, 350 - chair.armrests.length)
    } else {
      over_arms
    },
    taken(seated, :table_clearance),
    none,
  )
}

pub proof fn a_part_that_is_missing_or_in_the_way_is_a_concern(seated: Seated) {
  spec chair = seated.chair
  claim finds_part(:rims, seated, chair.wheels != :transit)
  claim finds_part(:feet_carried, seated, chair.footrests != :without)
  claim finds_part(:feet_free, seated, chair.footrests != :footboard)
  claim finds_part(:footrest_away, seated, chair.footrests != :footboard)
  claim finds_part(:armrest_away, seated, chair.armrests != :fixed)
}

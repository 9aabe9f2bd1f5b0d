// Every height includes the cushion as compressed by the sitter.
import ../chair { Chair }
import ../checks { Topic, check }
import ../seated { Seated }
import ../verdict { verdict }
import ./raw { cushion_top, finds_part, gauges, has_all, taken, under_feet }
import ./verdicts { a_chair_fits_just_when_it_suits_the_sitter }

pub proof fn heights_include_the_compressed_cushion(seated: Seated) {
  spec seat = cushion_top(seated)
  claim if seated.seat_height() is some(height) { height == seat }
  claim if seated.hanging_sole() is some(height) { height == seat - taken(seated, :lower_leg) }
  claim if seated.elbow() is some(height) { height == seat + taken(seated, :elbow_height) }
  claim if seated.shoulder() is some(height) { height == seat + taken(seated, :shoulder_height) }
  claim if seated.hanging_palm() is some(height) {
    height == seat + taken(seated, :shoulder_height) - taken(seated, :arm_length)
  }

  claim if seated.knee_top() is some(height) {
    support = under_feet(seated)
    has_all(seated, [:weight, :lower_leg, :thigh_thickness])
      and height == max(seat, support + taken(seated, :lower_leg)) + taken(seated, :thigh_thickness)
  }
}

pub proof fn checks_in_the_chair_use_the_compressed_cushion(seated: Seated) {
  spec chair = seated.chair
  spec sole = cushion_top(seated) - taken(seated, :lower_leg)
  spec elbow = cushion_top(seated) + taken(seated, :elbow_height)
  spec palm = cushion_top(seated) + taken(seated, :shoulder_height) - taken(seated, :arm_length)
  spec armrest = chair.frame_height + chair.armrest_height
  spec rim = chair.wheels.diameter - 35

  claim gauges(:floor, seated, [:weight, :lower_leg], sole, -30, 0)
  claim gauges(:plates, seated, [:weight, :lower_leg], sole - chair.plate_height, -30, 0)
  claim gauges(:elbows, seated, [:weight, :elbow_height], armrest - elbow, -10, 30)
  claim gauges(:reach, seated, [:weight, :shoulder_height, :arm_length], rim - palm, 70, 200)
}

pub proof fn checks_at_a_table_use_the_compressed_cushion(seated: Seated) {
  spec support = under_feet(seated)
  spec under_thigh = max(cushion_top(seated), support + taken(seated, :lower_leg))
  spec over_knees = taken(seated, :underside) - under_thigh - taken(seated, :thigh_thickness)
  spec over_elbows = taken(seated, :table_top) - cushion_top(seated) - taken(seated, :elbow_height)

  claim gauges(
    :knees,
    seated,
    [:weight, :lower_leg, :thigh_thickness, :underside, :table_clearance],
    over_knees,
    taken(seated, :table_clearance),
    none,
  )
  claim gauges(:eating, seated, [:weight, :elbow_height, :table_top], over_elbows, none, 120)
}

pub proof fn the_check_at_a_bed_uses_the_compressed_cushion(seated: Seated) {
  spec seat = cushion_top(seated)
  spec lowest = taken(seated, :bed_lowest)
  spec highest = taken(seated, :bed_highest)
  spec step = if seat < lowest {
    seat - lowest
  } else if seat > highest {
    seat - highest
  } else {
    0
  }

  // A pair that's the wrong way round is never read, so the condition leaves out no fitting.
  claim if lowest <= highest or not has_all(seated, [:bed_lowest, :bed_highest]) {
    gauges(:transfer, seated, [:weight, :bed_lowest, :bed_highest], step, -25, 25)
  }
}

pub proof fn feet_never_dangle_in_a_chair_that_fits(seated: Seated) {
  require verdict(:body, seated).is_clear()

  spec sole = cushion_top(seated) - taken(seated, :lower_leg)

  claim has_all(seated, [:weight, :lower_leg])
  claim sole <= under_feet(seated)
  claim if seated.mobility.uses_feet { sole <= 0 }

  a_chair_fits_just_when_it_suits_the_sitter(seated)
}

pub proof fn plates_that_are_swung_aside_are_as_no_footrests(seated: Seated, topic: Topic) {
  require seated.mobility is :feet | :both and seated.chair.footrests == :swing_away

  spec bare = Seated { ..seated, chair: Chair { ..seated.chair, footrests: :without } }

  claim seated.knee_top() == bare.knee_top() and seated.front() == bare.front()
  claim topic.applies_to(seated) == (topic.applies_to(bare) or topic == :feet_free)
  claim if topic.applies_to(bare) { check(topic, seated) == check(topic, bare) }
  claim finds_part(:feet_free, seated, true)
}

// More room never makes a concern.
import ../checks { Topic, check }
import ../measures { Measure }
import ../seated { Seated }
import ./raw { taken }
import ./turns {
  a_turn_is_checked_against_the_corridor_that_it_needs, back_reach, front_reach,
  squares_keep_their_order, swing, tucked_swing,
}

// Whether the two differ only by a wider corridor, a wider opening or a smaller clearance.
spec fn is_roomier(roomy: Seated, tight: Seated) -> Bool {
  roomy.chair == tight.chair
    and roomy.mobility == tight.mobility
    and roomy.approach == tight.approach
    and every measure: Measure {
      roomy.readings.has(measure) == tight.readings.has(measure) and match measure {
        :corridor | :opening => taken(roomy, measure) >= taken(tight, measure)
        :door_clearance | :table_clearance => taken(roomy, measure) <= taken(tight, measure)
        else => taken(roomy, measure) == taken(tight, measure)
      }
    }
}

pub proof fn more_room_never_makes_a_concern(tight: Seated, roomy: Seated, topic: Topic) {
  require is_roomier(roomy, tight)
  claim if check(topic, tight) is some(before) and before.is_fine() {
    check(topic, roomy) is some(after) and after.is_fine()
  }

  if topic is :turning_in | :turning_out {
    prove front_reach(roomy) == front_reach(tight) and back_reach(roomy) == back_reach(tight)
    more_room_never_widens_a_swing(tight, roomy, front_reach(tight))
    more_room_never_widens_a_swing(tight, roomy, back_reach(tight))
    a_turn_is_checked_against_the_corridor_that_it_needs(tight)
    a_turn_is_checked_against_the_corridor_that_it_needs(roomy)
  }
}

proof fn more_room_never_widens_a_swing(tight: Seated, roomy: Seated, reach: Int) {
  require is_roomier(roomy, tight)
  claim swing(roomy, reach) <= swing(tight, reach)
  claim tucked_swing(roomy, reach) <= tucked_swing(tight, reach)

  (small, large) = (swing(roomy, reach), swing(tight, reach))
  squares_keep_their_order(small, large)
}

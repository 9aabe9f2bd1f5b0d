// The lemmas behind the claims of `suggest`.
import ../chair { Chair }
import ../fitting { Scene, concerns_with }
import ../seated { Seated }
import ../suggestion { clears_at_no_cost }
import ./counting { clearing_leaves_fewer, clearing_lowers_the_count, smaller_count }
import ./offer { gives_up, may_offer, misfit, seating_concerns, sits_worse }
import ./search { score }

pub proof fn sitting_no_worse_loses_nothing(chair: Chair, now: Seated) {
  require not sits_worse(chair, now)
  claim if now.readings.get(:weight) is some(weight) and weight > chair.rated_load() {
    chair.rated_load() >= now.chair.rated_load()
  }

  claim if now.mobility.uses_hands and now.chair.wheels.has_rims { chair.wheels.has_rims }
  claim if not now.mobility.uses_feet and now.chair.footrests.has_plates {
    chair.footrests.has_plates
  }

  // Each of those losses would make one of these checks worse.
  prove misfit(:frame_load, now.in_chair(chair)) <= misfit(:frame_load, now)
  prove misfit(:rims, now.in_chair(chair)) <= misfit(:rims, now)
  prove misfit(:feet_carried, now.in_chair(chair)) <= misfit(:feet_carried, now)
}

// This is why the search can't stop while one change would clear a concern at no cost.
pub proof fn a_free_gain_scores_better(from: Chair, to: Chair, now: Seated, scenes: [Scene]) {
  require may_offer(from, now, scenes)
  claim if to.cushion == from.cushion and clears_at_no_cost(from, to, now, scenes) {
    may_offer(to, now, scenes) and score(to, now, scenes) < score(from, now, scenes)
  }

  if clears_at_no_cost(from, to, now, scenes) {
    clearing_lowers_the_count(:body, now.in_chair(from), now.in_chair(to))
    clearing_leaves_fewer(from, to, scenes)
    prove every scene in scenes {
      if gives_up(to, now, scene) { gives_up(from, now, scene) }
    }

    smaller_count(scenes, it => gives_up(to, now, it), it => gives_up(from, now, it))
    prove not sits_worse(from, now)
    prove not sits_worse(to, now)
    prove seating_concerns(to, now) <= seating_concerns(from, now)
    prove concerns_with(to, scenes) < concerns_with(now.chair, scenes)
    prove every scene in scenes {
      if gives_up(from, now, scene) {
        seating_concerns(from, now) < seating_concerns(now.chair, now)
      }
    }

    prove not scenes.any(it => gives_up(to, now, it))
      or seating_concerns(to, now) < seating_concerns(now.chair, now)
  }
}

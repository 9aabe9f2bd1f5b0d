// Looks through the range for a chair with fewer concerns. It never changes the cushion, which is
// chosen to protect the skin, and nothing here knows about that.
import ./chair { Chair }
import ./checks { Topic }
import ./choices { Choice }
import ./effect { arises, clears }
import ./fitting { Scene, concerns_with }
import ./seated { Seated }
import ./suggestion/counting { clearing_lowers_the_count }
import ./suggestion/guesses { first_guesses }
import ./suggestion/lemmas { a_free_gain_scores_better, sitting_no_worse_loses_nothing }
import ./suggestion/offer { gives_up, may_offer, misfit, seating_concerns }
import ./suggestion/search { best_of, improved, one_change_from }

// Returns the chair that's there now if it finds nothing better.
pub fn suggest(now: Seated, scenes: [Scene]) -> Chair {
  claim result.cushion == now.chair.cushion
  claim result == now.chair or concerns_with(result, scenes) < concerns_with(now.chair, scenes)

  // A table or a door is never gained at the cost of more concerns about how they sit.
  claim seating_concerns(result, now) <= seating_concerns(now.chair, now)

  // Nor is one such concern traded for another, or made any larger.
  claim every topic: Topic {
    if topic.group == :body {
      misfit(topic, Seated { ..now, chair: result }) <= misfit(topic, now)
    }
  }

  // Nobody loses a frame that carries them, the rims that they push, or the rest for their feet.
  claim if now.readings.get(:weight) is some(weight) and weight > result.rated_load() {
    result.rated_load() >= now.chair.rated_load()
  }

  claim if now.mobility.uses_hands and now.chair.wheels.has_rims { result.wheels.has_rims }
  claim if not now.mobility.uses_feet and now.chair.footrests.has_plates {
    result.footrests.has_plates
  }

  // A place that has no concern, checked or not, is only given one to seat them better.
  claim every scene in scenes {
    if scene.group != :body
        and scene.in_chair(now.chair).verdict().concerns == 0
        and scene.in_chair(result).verdict().concerns > 0 {
      seating_concerns(result, now) < seating_concerns(now.chair, now)
    }
  }

  // Whether it finds a chair or not, no single change is left that would clear a concern for free.
  claim every choice: Choice {
    if choice is not :cushion(_) {
      not clears_at_no_cost(result, choice.applied_to(result), now, scenes)
    }
  }

  // A guess can lead away from a better chair that's one change from their own, so try those too.
  guessed = improved(best_of(now.chair, first_guesses(now), now, scenes), now, scenes)
  best = improved(best_of(guessed, one_change_from(now.chair), now, scenes), now, scenes)

  prove may_offer(best, now, scenes)
  prove every scene in scenes {
    if gives_up(best, now, scene) {
      seating_concerns(best, now) < seating_concerns(now.chair, now)
    }
  }

  proof sitting_no_worse_loses_nothing(best, now)
  proof clearing_lowers_the_count(:body, now, now.in_chair(best))
  prove every choice: Choice {
    if choice is not :cushion(_) {
      not clears_at_no_cost(best, choice.applied_to(best), now, scenes)
    }
  } by {
    a_free_gain_scores_better(best, choice.applied_to(best), now, scenes)
  }

  best
}

// Whether `to` clears a concern, adds none, and makes none about how they sit larger.
pub spec fn clears_at_no_cost(from: Chair, to: Chair, now: Seated, scenes: [Scene]) -> Bool {
  clears_one = any scene in scenes {
    any topic: Topic { clears(scene, topic, from, to) }
  }

  adds_one = any scene in scenes {
    any topic: Topic { arises(scene, topic, from, to) }
  }

  clears_one and not adds_one and every topic: Topic {
    if topic.group == :body {
      misfit(topic, now.in_chair(to)) <= misfit(topic, now.in_chair(from))
    }
  }
}

// Looks through the range for a chair with fewer concerns. It never changes the cushion, which is
// chosen to protect the skin, and nothing here knows about that.
import ./chair {
  Armrests, Chair, Footrests, Wheels, armrest_heights, frame_heights, plate_heights, seat_depths,
  seat_widths,
}
import ./checks { Topic, check, least_behind_knees }
import ./choices { Choice, Part, choices }
import ./counting { clearing_leaves_fewer, clearing_lowers_the_count, smaller_count }
import ./effect { arises, clears }
import ./fitting { Scene, concerns_with }
import ./seated { Seated }
import ./verdict { Finding, verdict }

// Returns the chair that's there now if it finds nothing better.
pub fn suggest(now: Seated, scenes: [Scene]) -> Chair {
  claim result.cushion == now.chair.cushion
  claim result == now.chair or concerns_with(result, scenes) < concerns_with(now.chair, scenes)

  // A table or a door is never gained at the cost of more concerns about how they sit.
  claim seating_concerns(result, now) <= seating_concerns(now.chair, now)

  // Nor is one such concern traded for another, or made any larger.
  claim every topic: Topic {
    if topic.group == :body {
      misfit(topic, Seated { ..now, chair: result }) <= misfit(topic, now)
    }
  }

  // Nobody loses a frame that carries them, the rims that they push, or the rest for their feet.
  claim if now.readings.get(:weight) is some(weight) and weight > result.rated_load() {
    result.rated_load() >= now.chair.rated_load()
  }

  claim if now.mobility.uses_hands and now.chair.wheels.has_rims { result.wheels.has_rims }
  claim if not now.mobility.uses_feet and now.chair.footrests.has_plates {
    result.footrests.has_plates
  }

  // A place that has no concern, checked or not, is only given one to seat them better.
  claim every scene in scenes {
    if scene.group != :body
        and scene.in_chair(now.chair).verdict().concerns == 0
        and scene.in_chair(result).verdict().concerns > 0 {
      seating_concerns(result, now) < seating_concerns(now.chair, now)
    }
  }

  // Whether it finds a chair or not, no single change is left that would clear a concern for free.
  claim every choice: Choice {
    if choice is not :cushion(_) {
      not clears_at_no_cost(result, choice.applied_to(result), now, scenes)
    }
  }

  // A guess can lead away from a better chair that's one change from their own, so try those too.
  guessed = improved(best_of(now.chair, first_guesses(now), now, scenes), now, scenes)
  best = improved(best_of(guessed, one_change_from(now.chair), now, scenes), now, scenes)

  prove may_offer(best, now, scenes)
  prove every scene in scenes {
    if gives_up(best, now, scene) {
      seating_concerns(best, now) < seating_concerns(now.chair, now)
    }
  }

  proof sitting_no_worse_loses_nothing(best, now)
  proof clearing_lowers_the_count(:body, now, now.in_chair(best))
  prove every choice: Choice {
    if choice is not :cushion(_) {
      not clears_at_no_cost(best, choice.applied_to(best), now, scenes)
    }
  } by {
    a_free_gain_scores_better(best, choice.applied_to(best), now, scenes)
  }

  best
}

// Whether `to` clears a concern, adds none, and makes none about how they sit larger.
spec fn clears_at_no_cost(from: Chair, to: Chair, now: Seated, scenes: [Scene]) -> Bool {
  clears_one = any scene in scenes {
    any topic: Topic { clears(scene, topic, from, to) }
  }

  adds_one = any scene in scenes {
    any topic: Topic { arises(scene, topic, from, to) }
  }

  clears_one and not adds_one and every topic: Topic {
    if topic.group == :body {
      misfit(topic, now.in_chair(to)) <= misfit(topic, now.in_chair(from))
    }
  }
}

// The choices in `to` that `from` doesn't have.
pub fn changes(from: Chair, to: Chair) -> List<Choice> {
  before = choices(from)
  choices(to).filter(choice => not before.has(choice))
}

fn seating_concerns(chair: Chair, now: Seated) -> Int {
  claim result == verdict(:body, Seated { ..now, chair }).concerns

  verdict(:body, now.in_chair(chair)).concerns
}

// How far a check is outside its limits. A missing part counts as 1.
fn misfit(topic: Topic, seated: Seated) -> Int {
  spec status = Finding { topic, outcome: check(topic, seated) }.status()
  claim result >= 0 and (result > 0) == (topic.applies_to(seated) and status == :concern)
  claim if result > 0 and check(topic, seated) is some(:measured(gauge)) {
    gauge.least == gauge.amount + result or gauge.most == gauge.amount - result
  }

  claim never panics

  if not topic.applies_to(seated) { return 0 }
  match check(topic, seated) {
    some(:measured(gauge)) => gauge.excess().abs()
    some(:lacks_part) => 1
    some(:has_part) | none => 0
  }
}

fn sits_worse(chair: Chair, now: Seated) -> Bool {
  claim result == any topic: Topic {
    topic.group == :body and misfit(topic, Seated { ..now, chair }) > misfit(topic, now)
  }

  then = now.in_chair(chair)
  Topic.all.any(topic => topic.group == :body and misfit(topic, then) > misfit(topic, now))
}

fn may_offer(chair: Chair, now: Seated, scenes: [Scene]) -> Bool {
  claim never panics

  chair == now.chair
    or (chair.cushion == now.chair.cushion
      and not sits_worse(chair, now)
      and concerns_with(chair, scenes) < concerns_with(now.chair, scenes)
      and (not scenes.any(it => gives_up(chair, now, it))
        or seating_concerns(chair, now) < seating_concerns(now.chair, now)))
}

// Whether the scene is a place that has no concern now, and would have one with this chair.
fn gives_up(chair: Chair, now: Seated, scene: Scene) -> Bool {
  claim never panics

  scene.group != :body
    and scene.in_chair(chair).verdict().concerns > 0
    and scene.in_chair(now.chair).verdict().concerns == 0
}

// Lower is better. The fields are compared in this order, so sitting well comes before the
// furniture. Counting the choices that are changed puts back whatever didn't need to be.
data Score { seating_concerns: Int, places_given_up: Int, concerns: Int, choices_changed: Int }

Score is Ordered

fn score(chair: Chair, now: Seated, scenes: [Scene]) -> Score {
  claim never panics

  Score {
    seating_concerns: seating_concerns(chair, now),
    places_given_up: scenes.count(it => gives_up(chair, now, it)),
    concerns: concerns_with(chair, scenes),
    choices_changed: choices(now.chair).count(it => it.applied_to(chair) != chair),
  }
}

// Makes one change after another, for as long as that lowers the score.
fn improved(start: Chair, now: Seated, scenes: [Scene]) -> Chair {
  claim result == start or may_offer(result, now, scenes)
  claim every other in one_change_from(result) {
    if may_offer(other, now, scenes) { score(result, now, scenes) <= score(other, now, scenes) }
  }

  var best = start
  loop {
    next = best_of(best, one_change_from(best), now, scenes)
    if next == best { return best }
    best = next
  }
}

// The best of `others` that may be offered, or `start` if none of them beats it.
fn best_of(start: Chair, others: [Chair], now: Seated, scenes: [Scene]) -> Chair {
  claim result == start or may_offer(result, now, scenes)
  claim every other in others {
    if may_offer(other, now, scenes) { score(result, now, scenes) <= score(other, now, scenes) }
  }

  var best = start, lowest = score(start, now, scenes)
  for at, other in others {
    invariant lowest == score(best, now, scenes)
    invariant every tried in others[..at] {
      if may_offer(tried, now, scenes) { lowest <= score(tried, now, scenes) }
    }

    // Most chairs fall here, before the places are looked at, of which there can be many.
    if seating_concerns(other, now) > lowest.seating_concerns { continue }
    found = score(other, now, scenes)
    if found < lowest and may_offer(other, now, scenes) { (best, lowest) = (other, found) }
  }

  best
}

// The seat that suits the sitter may cost too many doors, so the present width is tried too.
fn first_guesses(now: Seated) -> List<Chair> {
  base = chair_with_seat_to_suit(now)
  var found = chairs_with_seat_of(base, now)
  if base.seat_width != now.chair.seat_width {
    found.extend(chairs_with_seat_of(Chair { ..base, seat_width: now.chair.seat_width }, now))
  }

  found
}

// The chair with each option but the cushion, and with each position of each slider. The nearest
// come first, so that a size which can't be checked is moved no further than it has to be.
fn one_change_from(chair: Chair) -> List<Chair> {
  claim every choice: Choice {
    choice is :cushion(_) or result.has(choice.applied_to(chair))
  }

  options = Part.all.filter(part => part != :cushion).flat_map(part => part.options())
  found = options.map(choice => choice.applied_to(chair))
  prove every choice: Choice { choice is :cushion(_) or found.has(choice.applied_to(chair)) }

  found.sorted_by(it => millimeters_moved(chair, it))
}

// Another kind of wheel, armrest or footrest moves no size, so it's as near as a chair can be.
fn millimeters_moved(from: Chair, to: Chair) -> Int {
  (to.seat_width - from.seat_width).abs()
    + (to.seat_depth - from.seat_depth).abs()
    + (to.frame_height - from.frame_height).abs()
    + (to.armrest_height - from.armrest_height).abs()
    + (to.plate_height - from.plate_height).abs()
}

// A chair for every frame and every kind of part, each with this seat, and with its rests set to
// suit the sitter.
fn chairs_with_seat_of(base: Chair, now: Seated) -> List<Chair> {
  var found = List<Chair>()
  for frame_height in frame_heights {
    framed = chair_with_rests_to_suit(now.in_chair(Chair { ..base, frame_height }))
    for wheels in Wheels.all {
      for armrests in Armrests.all {
        found.extend(Footrests.all.map(footrests => Chair {
          ..framed,
          wheels,
          armrests,
          footrests,
        }))
      }
    }
  }

  found
}

// Their chair, with the narrowest seat that best suits the hips and the weight, since the width
// decides the frame, and the deepest that stays clear of the knees, or else the shallowest.
fn chair_with_seat_to_suit(now: Seated) -> Chair {
  var chair = now.chair
  if now.readings.has(:hip_width) {
    widths = seat_widths.map(seat_width => Chair { ..now.chair, seat_width })
    chair = widths.min_by(it => (sits_worse(it, now), seating_concerns(it, now))) else now.chair
  }

  if now.amount(:thigh_length) is some(thigh) {
    deepest = thigh - least_behind_knees
    chair.seat_depth = seat_depths.last_where(it => it <= deepest) else seat_depths[0]
  }

  chair
}

// Their chair, with the armrests at the elbows and the footplates at the soles, as far as they go.
fn chair_with_rests_to_suit(seated: Seated) -> Chair {
  var chair = seated.chair
  if seated.elbow() is some(elbow) {
    above_frame = elbow - chair.frame_height
    chair.armrest_height =
      armrest_heights.last_where(it => it <= above_frame) else armrest_heights[0]
  }

  if seated.hanging_sole() is some(sole) {
    highest = plate_heights[plate_heights.size - 1]
    chair.plate_height = plate_heights.first_where(it => it >= sole) else highest
  }

  chair
}

proof fn sitting_no_worse_loses_nothing(chair: Chair, now: Seated) {
  require not sits_worse(chair, now)
  claim if now.readings.get(:weight) is some(weight) and weight > chair.rated_load() {
    chair.rated_load() >= now.chair.rated_load()
  }

  claim if now.mobility.uses_hands and now.chair.wheels.has_rims { chair.wheels.has_rims }
  claim if not now.mobility.uses_feet and now.chair.footrests.has_plates {
    chair.footrests.has_plates
  }

  // Each of those losses would make one of these checks worse.
  prove misfit(:frame_load, now.in_chair(chair)) <= misfit(:frame_load, now)
  prove misfit(:rims, now.in_chair(chair)) <= misfit(:rims, now)
  prove misfit(:feet_carried, now.in_chair(chair)) <= misfit(:feet_carried, now)
}

// This is why the search can't stop while one change would clear a concern at no cost.
proof fn a_free_gain_scores_better(from: Chair, to: Chair, now: Seated, scenes: [Scene]) {
  require may_offer(from, now, scenes)
  claim if to.cushion == from.cushion and clears_at_no_cost(from, to, now, scenes) {
    may_offer(to, now, scenes) and score(to, now, scenes) < score(from, now, scenes)
  }

  if clears_at_no_cost(from, to, now, scenes) {
    clearing_lowers_the_count(:body, now.in_chair(from), now.in_chair(to))
    clearing_leaves_fewer(from, to, scenes)
    prove every scene in scenes {
      if gives_up(to, now, scene) { gives_up(from, now, scene) }
    }

    smaller_count(scenes, it => gives_up(to, now, it), it => gives_up(from, now, it))
    prove not sits_worse(from, now)
    prove not sits_worse(to, now)
    prove seating_concerns(to, now) <= seating_concerns(from, now)
    prove concerns_with(to, scenes) < concerns_with(now.chair, scenes)
    prove every scene in scenes {
      if gives_up(from, now, scene) {
        seating_concerns(from, now) < seating_concerns(now.chair, now)
      }
    }

    prove not scenes.any(it => gives_up(to, now, it))
      or seating_concerns(to, now) < seating_concerns(now.chair, now)
  }
}

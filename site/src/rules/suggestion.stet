// Looks through the range for a chair with fewer concerns. It never changes the cushion, which is
// chosen to protect the skin, and nothing here knows about that.
import ./chair {
  ArmrestHeight, Armrests, Chair, Footrests, PlateHeight, Wheels, frame_heights, seat_depths,
  seat_widths,
}
import ./checks { Topic, check }
import ./choices { Choice, choices }
import ./effect { arises }
import ./fitting { Scene, concerns_with }
import ./seated { Seated }
import ./verdict { Finding, verdict }

// Returns the chair that's there now if it finds nothing better.
pub fn suggest(now: Seated, scenes: [Scene]) -> Chair {
  claim result.cushion == now.chair.cushion
  claim result == now.chair or concerns_with(result, scenes) < concerns_with(now.chair, scenes)

  // A table or a door is never gained at the cost of more concerns about how they sit.
  claim seating_concerns(result, now) <= seating_concerns(now.chair, now)

  // Nor is one such concern traded for another, or made any larger.
  claim every topic: Topic {
    if topic.group == :body {
      misfit(topic, Seated { ..now, chair: result }) <= misfit(topic, now)
    }
  }

  // Nobody loses a frame that carries them, the rims that they push, or the rest for their feet.
  claim if now.readings.get(:weight) is some(weight) and weight > result.rated_load() {
    result.rated_load() >= now.chair.rated_load()
  }

  claim if now.mobility.uses_hands and now.chair.wheels.has_rims { result.wheels.has_rims }
  claim if not now.mobility.uses_feet and now.chair.footrests.has_plates {
    result.footrests.has_plates
  }

  // Whether it finds a chair or not, no single change is left that would clear a concern for free.
  claim every choice: Choice {
    if choice is not :cushion(_) {
      not clears_at_no_cost(result, choice.applied_to(result), now, scenes)
    }
  }

  found = Chair { ..search(now, scenes), cushion: now.chair.cushion }
  has_fewer = concerns_with(found, scenes) < concerns_with(now.chair, scenes)
  sits_as_well = seating_concerns(found, now) <= seating_concerns(now.chair, now)
  if has_fewer and sits_as_well and not sits_worse(found, now) { found } else { now.chair }
}

// Whether `to` clears a concern, adds none, and makes none about how they sit larger.
spec fn clears_at_no_cost(from: Chair, to: Chair, now: Seated, scenes: [Scene]) -> Bool {
  clears_one = any scene in scenes {
    any topic: Topic { arises(scene, topic, to, from) }
  }

  adds_one = any scene in scenes {
    any topic: Topic { arises(scene, topic, from, to) }
  }

  clears_one and not adds_one and every topic: Topic {
    if topic.group == :body {
      misfit(topic, now.in_chair(to)) <= misfit(topic, now.in_chair(from))
    }
  }
}

// The choices in `to` that `from` doesn't have.
pub fn changes(from: Chair, to: Chair) -> List<Choice> {
  before = choices(from)
  choices(to).filter(choice => not before.has(choice))
}

fn seating_concerns(chair: Chair, now: Seated) -> Int {
  claim result == verdict(:body, Seated { ..now, chair }).concerns

  verdict(:body, now.in_chair(chair)).concerns
}

// How far a check is outside its limits. A missing part counts as 1.
fn misfit(topic: Topic, seated: Seated) -> Int {
  spec status = Finding { topic, outcome: check(topic, seated) }.status()
  claim result >= 0 and (result > 0) == (topic.applies_to(seated) and status == :concern)
  claim if result > 0 and check(topic, seated) is some(:measured(gauge)) {
    gauge.least == gauge.amount + result or gauge.most == gauge.amount - result
  }

  if not topic.applies_to(seated) { return 0 }
  match check(topic, seated) {
    some(:measured(gauge)) => gauge.excess().abs()
    some(:lacks_part) => 1
    some(:has_part) | none => 0
  }
}

fn sits_worse(chair: Chair, now: Seated) -> Bool {
  then = now.in_chair(chair)
  Topic.all.any(topic => topic.group == :body and misfit(topic, then) > misfit(topic, now))
}

// Lower is better. A chair that can't be offered comes last, and sitting well comes before the
// furniture.
fn score(chair: Chair, now: Seated, scenes: [Scene], concerns_now: Int) -> (Bool, Int, Int) {
  concerns = concerns_with(chair, scenes)
  (concerns >= concerns_now or sits_worse(chair, now), seating_concerns(chair, now), concerns)
}

fn search(now: Seated, scenes: [Scene]) -> Chair {
  concerns_now = concerns_with(now.chair, scenes)

  // The seat that suits the sitter may cost too many doors, so the present width is tried too.
  base = sized(now)
  var found = candidates(base, now)
  if base.seat_width != now.chair.seat_width {
    found.extend(candidates(Chair { ..base, seat_width: now.chair.seat_width }, now))
  }

  ranked = found.min_by(it => (score(it, now, scenes, concerns_now), changes(now.chair, it).size))
  var best = ranked else now.chair

  // Another depth may suit the thighs as well, and bring the plates in enough to turn.
  for seat_depth in seat_depths {
    other = Chair { ..best, seat_depth }
    if score(other, now, scenes, concerns_now) < score(best, now, scenes, concerns_now) {
      best = other
    }
  }

  // Whatever didn't need to change is put back.
  for choice in choices(now.chair) {
    restored = choice.applied_to(best)
    if score(restored, now, scenes, concerns_now) <= score(best, now, scenes, concerns_now) {
      best = restored
    }
  }

  best
}

// Every frame with every kind of part, under this seat, and adjusted to the sitter.
fn candidates(base: Chair, now: Seated) -> List<Chair> {
  var found = List<Chair>()
  for frame_height in frame_heights {
    framed = adjusted(now.in_chair(Chair { ..base, frame_height }))
    for wheels in Wheels.all {
      for armrests in Armrests.all {
        found.extend(Footrests.all.map(footrests => Chair {
          ..framed,
          wheels,
          armrests,
          footrests,
        }))
      }
    }
  }

  found
}

// The narrowest seat that best suits the hips and the weight, since the width decides the frame,
// and the deepest that stays clear of the knees, or else the shallowest.
fn sized(now: Seated) -> Chair {
  var chair = now.chair
  if now.readings.has(:hip_width) {
    widths = seat_widths.map(seat_width => Chair { ..now.chair, seat_width })
    chair = widths.min_by(it => (sits_worse(it, now), seating_concerns(it, now))) else now.chair
  }

  if now.amount(:thigh_length) is some(thigh) {
    chair.seat_depth = seat_depths.last_where(it => it <= thigh - 25) else seat_depths[0]
  }

  chair
}

// Brings the armrests to the elbows and the footplates to the soles, as far as they go.
fn adjusted(seated: Seated) -> Chair {
  var chair = seated.chair
  if seated.elbow() is some(elbow) {
    notch = (elbow - chair.frame_height).floor_div(10) * 10
    chair.armrest_height = ArmrestHeight.of(notch.clamp(180, 360)) else panic("that's a notch")
  }

  if seated.hanging_sole() is some(sole) {
    notch = (sole + 9).floor_div(10) * 10
    chair.plate_height = PlateHeight.of(notch.clamp(50, 200)) else panic("that's a notch")
  }

  chair
}

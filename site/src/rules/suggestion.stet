// Looks through the range for a chair with fewer concerns. It never changes the cushion, which is
// chosen to protect the skin, and nothing here knows about that.
import ./chair {
  ArmrestHeight, Armrests, Chair, Footrests, PlateHeight, Wheels, frame_heights, seat_depths,
  seat_widths,
}
import ./checks { Topic, check }
import ./choices { Choice, choices }
import ./fitting { Scene, concerns_with }
import ./seated { Seated }
import ./verdict { Finding, verdict }

// Returns the chair that's there now if it finds nothing better.
pub fn suggest(now: Seated, scenes: [Scene]) -> Chair {
  claim result.cushion == now.chair.cushion
  claim result == now.chair or concerns_with(result, scenes) < concerns_with(now.chair, scenes)

  // A table or a door is never gained at the cost of more concerns about how they sit.
  claim seating_concerns(result, now) <= seating_concerns(now.chair, now)

  // Nor is one such concern traded for another, or made any larger.
  claim every topic: Topic {
    if topic.group == :body {
      misfit(topic, Seated { ..now, chair: result }) <= misfit(topic, now)
    }
  }

  // Nobody loses a frame that carries them, the rims that they push, or the rest for their feet.
  claim if now.readings.get(:weight) is some(weight) and weight > result.rated_load() {
    result.rated_load() >= now.chair.rated_load()
  }

  claim if now.mobility.uses_hands and now.chair.wheels.has_rims { result.wheels.has_rims }
  claim if not now.mobility.uses_feet and now.chair.footrests.has_plates {
    result.footrests.has_plates
  }

  found = Chair { ..search(now, scenes), cushion: now.chair.cushion }
  has_fewer = concerns_with(found, scenes) < concerns_with(now.chair, scenes)
  sits_as_well = seating_concerns(found, now) <= seating_concerns(now.chair, now)
  if has_fewer and sits_as_well { found } else { now.chair }
}

// The choices in `to` that `from` doesn't have.
pub fn changes(from: Chair, to: Chair) -> List<Choice> {
  before = choices(from)
  choices(to).filter(choice => not before.has(choice))
}

fn seating_concerns(chair: Chair, now: Seated) -> Int {
  claim result == verdict(:body, Seated { ..now, chair }).concerns

  verdict(:body, now.in_chair(chair)).concerns
}

// How far a check is outside its limits. A missing part counts as 1.
fn misfit(topic: Topic, seated: Seated) -> Int {
  spec status = Finding { topic, outcome: check(topic, seated) }.status()
  claim result >= 0 and (result > 0) == (topic.applies_to(seated) and status == :concern)

  if not topic.applies_to(seated) { return 0 }
  match check(topic, seated) {
    some(:measured(gauge)) => gauge.excess().abs()
    some(:lacks_part) => 1
    some(:has_part) | none => 0
  }
}

// Lower is better, and sitting well comes before the furniture.
fn score(chair: Chair, now: Seated, scenes: [Scene]) -> (Int, Int) {
  (seating_concerns(chair, now), concerns_with(chair, scenes))
}

fn search(now: Seated, scenes: [Scene]) -> Chair {
  ranked = candidates(now).min_by(it => (score(it, now, scenes), changes(now.chair, it).size))
  var best = ranked else now.chair

  // Whatever didn't need to change is put back.
  for choice in choices(now.chair) {
    restored = choice.applied_to(best)
    if score(restored, now, scenes) <= score(best, now, scenes) { best = restored }
  }

  best
}

// Every frame with every kind of part, in the sitter's size, and adjusted to them.
fn candidates(now: Seated) -> List<Chair> {
  base = sized(now)
  var found = List<Chair>()
  for frame_height in frame_heights {
    framed = adjusted(now.in_chair(Chair { ..base, frame_height }))
    for wheels in Wheels.all {
      for armrests in Armrests.all {
        found.extend(Footrests.all.map(footrests => Chair {
          ..framed,
          wheels,
          armrests,
          footrests,
        }))
      }
    }
  }

  found
}

// The narrowest seat that takes the hips, and the deepest that stays clear of the knees.
fn sized(now: Seated) -> Chair {
  var chair = now.chair
  if now.amount(:hip_width) is some(hips) {
    chair.seat_width = seat_widths.first_where(it => it >= hips + 20) else chair.seat_width
  }

  if now.amount(:thigh_length) is some(thigh) {
    chair.seat_depth = seat_depths.last_where(it => it <= thigh - 25) else chair.seat_depth
  }

  chair
}

// Brings the armrests to the elbows and the footplates to the soles, as far as they go.
fn adjusted(seated: Seated) -> Chair {
  var chair = seated.chair
  if seated.elbow() is some(elbow) {
    notch = (elbow - chair.frame_height).floor_div(10) * 10
    chair.armrest_height = ArmrestHeight.of(notch.clamp(180, 360)) else panic("that's a notch")
  }

  if seated.hanging_sole() is some(sole) {
    notch = (sole + 9).floor_div(10) * 10
    chair.plate_height = PlateHeight.of(notch.clamp(50, 200)) else panic("that's a notch")
  }

  chair
}

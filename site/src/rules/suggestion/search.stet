// Which of the chairs that may be offered is best, and how to get there one change at a time.
import ../chair { Chair }
import ../choices { Choice, Part, choices }
import ../fitting { Scene, concerns_with }
import ../seated { Seated }
import ./offer { gives_up, may_offer, seating_concerns }

// Lower is better. The fields are compared in this order, so sitting well comes before the
// furniture. Counting the choices that are changed puts back whatever didn't need to be.
pub data Score { seating_concerns: Int, places_given_up: Int, concerns: Int, choices_changed: Int }

pub Score is Ordered

pub fn score(chair: Chair, now: Seated, scenes: [Scene]) -> Score {
  claim never panics

  Score {
    seating_concerns: seating_concerns(chair, now),
    places_given_up: scenes.count(it => gives_up(chair, now, it)),
    concerns: concerns_with(chair, scenes),
    choices_changed: choices(now.chair).count(it => it.applied_to(chair) != chair),
  }
}

// Makes one change after another, for as long as that lowers the score.
pub fn improved(start: Chair, now: Seated, scenes: [Scene]) -> Chair {
  claim result == start or may_offer(result, now, scenes)
  claim every other in one_change_from(result) {
    if may_offer(other, now, scenes) { score(result, now, scenes) <= score(other, now, scenes) }
  }

  var best = start
  loop {
    next = best_of(best, one_change_from(best), now, scenes)
    if next == best { return best }
    best = next
  }
}

// The best of `others` that may be offered, or `start` if none of them beats it.
pub fn best_of(start: Chair, others: [Chair], now: Seated, scenes: [Scene]) -> Chair {
  claim result == start or may_offer(result, now, scenes)
  claim every other in others {
    if may_offer(other, now, scenes) { score(result, now, scenes) <= score(other, now, scenes) }
  }

  var best = start, lowest = score(start, now, scenes)
  for at, other in others {
    invariant lowest == score(best, now, scenes)
    invariant every tried in others[..at] {
      if may_offer(tried, now, scenes) { lowest <= score(tried, now, scenes) }
    }

    // Most chairs fall here, before the places are looked at, of which there can be many.
    if seating_concerns(other, now) > lowest.seating_concerns { continue }
    found = score(other, now, scenes)
    if found < lowest and may_offer(other, now, scenes) { (best, lowest) = (other, found) }
  }

  best
}

// The chair with each option but the cushion, and with each position of each slider. The nearest
// come first, so that a size which can't be checked is moved no further than it has to be.
pub fn one_change_from(chair: Chair) -> List<Chair> {
  claim every choice: Choice {
    choice is :cushion(_) or result.has(choice.applied_to(chair))
  }

  options = Part.all.filter(part => part != :cushion).flat_map(part => part.options())
  found = options.map(choice => choice.applied_to(chair))
  prove every choice: Choice { choice is :cushion(_) or found.has(choice.applied_to(chair)) }

  found.sorted_by(it => millimeters_moved(chair, it))
}

// Another kind of wheel, armrest or footrest moves no size, so it's as near as a chair can be.
fn millimeters_moved(from: Chair, to: Chair) -> Int {
  (to.seat_width - from.seat_width).abs()
    + (to.seat_depth - from.seat_depth).abs()
    + (to.frame_height - from.frame_height).abs()
    + (to.armrest_height - from.armrest_height).abs()
    + (to.plate_height - from.plate_height).abs()
}

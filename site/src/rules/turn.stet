// The room that a quarter turn takes. The chair turns on the spot, opposite the door's middle,
// about the middle of its rear axle. Each answer is none if a measurement that it depends on is
// missing.
import ./chair { axle }
import ./seated { Seated }

pub type End = front | back

// One end swings into the doorway, and the other toward whatever faces it.
pub table Turn | at_doorway: End | at_far_wall: End {
  inward       | :front          | :back
  outward      | :back           | :front
}

// Someone who pushes stands this far behind the axle.
const helper_reach = 530

// How far an end is from the axle.
pub fn reach(end: End, seated: Seated) -> Int? {
  match end {
    :front => (try seated.front()) - axle
    :back if seated.mobility == :pushed => helper_reach
    :back => seated.chair.behind_axle()
  }
}

// The chair and its sitter, without a helper.
pub fn length_in_use(seated: Seated) -> Int? {
  (try reach(:front, seated)) + seated.chair.behind_axle()
}

fn half_width(seated: Seated) -> Int? { (try seated.width()).ceil_div(2) }

// The radius that an end's corners sweep, with the clearance.
pub fn swing(end: End, seated: Seated) -> Int? {
  // This bound and the next tell the prover that a check's sums can't overflow.
  claim if result is some(radius) { 0 <= radius <= 20_000 }

  (along, across) = (try reach(end, seated), try half_width(seated))
  root_up(along * along + across * across) + (try seated.amount(:door_clearance))
}

// How far the axle has to be from the door's wall, for this end to swing between the jambs.
pub fn tucked_swing(end: End, seated: Seated) -> Int? {
  claim if result is some(distance) { 0 <= distance <= 20_000 }

  (radius, half_opening) = (try swing(end, seated), (try seated.amount(:opening)) / 2)
  alongside = (try half_width(seated)) + (try seated.amount(:door_clearance))
  max(root_up(radius * radius - half_opening * half_opening), alongside)
}

pub fn corridor_needed(turn: Turn, seated: Seated) -> Int? {
  (try tucked_swing(turn.at_doorway, seated)) + (try swing(turn.at_far_wall, seated))
}

// The square root, rounded up. That of a negative counts as 0.
pub spec fn root(square: Int) -> Int {
  opaque

  claim result >= 0 and result * result >= square
  claim result == 0 or (result - 1) * (result - 1) < square

  if square <= 0 { return 0 }
  below = root(square - 1)
  if below * below >= square { below } else { below + 1 }
}

fn root_up(square: Int) -> Int {
  claim result == root(square)

  if square <= 0 { 0 } else { (square - 1).isqrt() + 1 }
}

// How far each part is drawn from the chair's middle line, from the front and from above alike. A
// line is centered on its path, so the path is half the line's width inside the measured edge.
import ../rules/chair { Chair }
import ../rules/seated { knuckle_width }
import ./sketch { Sketch }

// These are half of each line's width in styles/picture.css, rounded up.
const half_tube = 12
const half_tire = 16
const half_rim = 7
const half_sleeve = 38

// A push rim stands this far out from its tire.
const rim_standoff = 28

pub const hand_radius = 34
pub const armrest_width = 56

// The frame's tubes run a millimeter clear of the seat.
pub fn frame(chair: Chair) -> Int { chair.seat_width / 2 + 1 + half_tube }

// The chair's width goes to the outside of its push rims, or of its tires if it has none.
pub fn rim(chair: Chair) -> Int { chair.overall_width() / 2 - half_rim }

pub fn tire(chair: Chair) -> Int {
  standoff = if chair.wheels.has_rims { rim_standoff } else { 0 }
  chair.overall_width() / 2 - standoff - half_tire
}

// The pad's inner edge. It lies over the frame's tube.
pub fn armrest(chair: Chair) -> Int { frame(chair) - 24 }

// A plate's inner edge. Two plates leave a gap between them, and a footboard's halves overlap.
pub fn plate(chair: Chair) -> Int {
  if chair.footrests.clears_floor { 14 } else { -8 }
}

pub fn elbow(sketch: Sketch) -> Int { sketch.size(:elbow_width) / 2 - half_sleeve }

// The hand's outer edge is at the knuckles, which the width in use allows for.
pub fn hand_on_rim(chair: Chair) -> Int { chair.overall_width() / 2 + knuckle_width - hand_radius }

pub fn hand_in_lap(sketch: Sketch) -> Int { sketch.size(:hip_width) / 3 }

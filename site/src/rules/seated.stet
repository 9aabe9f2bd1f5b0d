// Where a body ends up in a chair. Heights are from the floor. Each answer is none if a measurement
// that it depends on is missing.
import json { Json }
import ./chair { Chair, plate_reach }
import ./measures { Group, Measure, Readings }

pub table Mobility | label: Str            | uses_hands: Bool | uses_feet: Bool {
  hands            | "With their hands"    | true             | false
  feet             | "With their feet"     | false            | true
  both             | "With hands and feet" | true             | true
  pushed           | "Someone pushes"      | false            | false
}

// How the chair comes to a door.
pub table Approach | label: Str {
  not_said         | "Not said"
  straight         | "Straight on"
  turn             | "With a turn"
}

pub Mobility is Json
pub Approach is Json

// Only a door with a turn has a corridor width. One that was typed for another is kept, unused.
pub fn measures_in_use(group: Group, approach: Approach) -> List<Measure> {
  claim every measure: Measure {
    result.has(measure) == (measure.group == group and (measure != :corridor or approach == :turn))
  }

  group.measures().filter(measure => measure != :corridor or approach == :turn)
}

// A hand on a push rim sticks out this far past it.
pub const knuckle_width = 25

pub data Seated {
  chair: Chair,
  mobility: Mobility,
  readings: Readings,
  approach: Approach = :not_said,
}

pub fn Seated.in_chair(self, chair: Chair) -> Seated { Seated { ..self, chair } }

pub fn Seated.amount(self, measure: Measure) -> Int? {
  claim result == @readings.get(measure)

  Int(try @readings.get(measure))
}

// Someone who pushes with their feet swings their plates aside, and keeps them there in every
// scene.
pub fn Seated.has_plates_aside(self) -> Bool {
  @mobility.uses_feet and @chair.footrests == :swing_away
}

pub fn Seated.has_plates_down(self) -> Bool {
  @chair.footrests.has_plates and not @has_plates_aside()
}

// The height of whatever the feet are meant to rest on.
pub fn Seated.foot_support(self) -> Int {
  if @has_plates_down() { @chair.plate_height } else { 0 }
}

// Every other height of the body is built on this one, which is how each includes the cushion.
pub fn Seated.seat_height(self) -> Int? {
  @chair.frame_height + @chair.cushion.compressed(try @readings.get(:weight))
}

// Where the soles are if the legs hang freely. Below zero, the floor lifts the knees.
pub fn Seated.hanging_sole(self) -> Int? { (try @seat_height()) - (try @amount(:lower_leg)) }

// A floor or a footplate that's too close pushes the knees up off the cushion.
pub fn Seated.knee_top(self) -> Int? {
  pushed_up = @foot_support() + (try @amount(:lower_leg))
  max(try @seat_height(), pushed_up) + (try @amount(:thigh_thickness))
}

pub fn Seated.elbow(self) -> Int? { (try @seat_height()) + (try @amount(:elbow_height)) }

pub fn Seated.shoulder(self) -> Int? { (try @seat_height()) + (try @amount(:shoulder_height)) }

// Where the palm is if the arm hangs straight down.
pub fn Seated.hanging_palm(self) -> Int? { (try @shoulder()) - (try @amount(:arm_length)) }

// From the backrest to the back of the knee. A seat that's too deep pushes the sitter forward.
pub fn Seated.knee_back(self) -> Int? { max(try @amount(:thigh_length), @chair.seat_depth) }

// From the backrest to the toes or the footplates, whichever reach further.
pub fn Seated.front(self) -> Int? {
  toes = (try @knee_back()) + (try @amount(:shoe_length))
  if @has_plates_down() { max(toes, @chair.seat_depth + plate_reach) } else { toes }
}

// The widest of the chair, the hands on its rims, the elbows and the hips.
pub fn Seated.width(self) -> Int? {
  hands = if @mobility.uses_hands and @chair.wheels.has_rims { 2 * knuckle_width } else { 0 }
  body = max(try @amount(:elbow_width), try @amount(:hip_width))
  max(@chair.overall_width() + hands, body)
}

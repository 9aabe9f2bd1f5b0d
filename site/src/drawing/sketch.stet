// The numbers that a picture is drawn from, in millimeters, with y going up from the floor.
//
// A picture needs every measurement, so a typical one stands in for any that's missing. Only the
// shapes use those. No check and no label does.
import ../rules/chair { Chair, axle }
import ../rules/measures { Amount, Measure }
import ../rules/seated { Seated }
import ../rules/turn { End, Turn }

pub data Point { x: Int, y: Int }

pub fn at(x: Int, y: Int) -> Point { Point { x, y } }

table typical(measure: Measure) -> Amount {
  :weight                     => 68
  :hip_width                  => 400
  :elbow_width                => 500
  :thigh_length               => 480
  :thigh_thickness            => 140
  :lower_leg                  => 430
  :shoe_length                => 260
  :elbow_height               => 210
  :shoulder_height            => 560
  :arm_length                 => 620
  :table_clearance or :door_clearance or :threshold => 0
  :underside                  => 690
  :table_top                  => 750
  :leg_gap                    => 900
  :free_depth                 => 560
  :opening                    => 820
  :corridor                   => 1400
  :bed_lowest or :bed_highest => 520
}

pub type Sketch {
  filled: Seated,
  pub readonly chair: Chair,
  pub readonly seat: Int,
  pub readonly sole: Int,
  pub readonly knee_top: Int,
  pub readonly knee_back: Int,
  pub readonly elbow: Int,
  pub readonly shoulder: Int,
  pub readonly front: Int,
  pub readonly width: Int,
  pub readonly is_pushing: Bool,
  pub readonly has_plates_down: Bool,
}

pub fn Sketch.new(seated: Seated) -> Sketch {
  var filled = copy seated
  for measure in Measure.all { _ = filled.readings.get_or_insert(measure, typical(measure)) }

  Sketch {
    chair: filled.chair,
    seat: known(filled.seat_height()),
    sole: max(known(filled.hanging_sole()), filled.foot_support()),
    knee_top: known(filled.knee_top()),
    knee_back: known(filled.knee_back()),
    elbow: known(filled.elbow()),
    shoulder: known(filled.shoulder()),
    front: known(filled.front()),
    width: known(filled.width()),
    is_pushing: filled.mobility.uses_hands and filled.chair.wheels.has_rims,
    has_plates_down: filled.has_plates_down(),
    filled,
  }
}

fn known(amount: Int?) -> Int { amount else panic("a sketch has every measurement") }

pub fn Sketch.size(self, measure: Measure) -> Int { known(@filled.amount(measure)) }

pub fn Sketch.reach(self, end: End) -> Int { known(turn.reach(end, @filled)) }
pub fn Sketch.swing(self, end: End) -> Int { known(turn.swing(end, @filled)) }
pub fn Sketch.tucked_swing(self, end: End) -> Int { known(turn.tucked_swing(end, @filled)) }
pub fn Sketch.corridor_needed(self, way: Turn) -> Int { known(turn.corridor_needed(way, @filled)) }

// In the chair's own scene, the view from the front stands this far to the right.
pub const front_offset = 1330

// The measurements go to the skin, and a joint is this far under it.
const joint_depth = 50

// How far a seat that's too deep has pushed the sitter from the backrest.
pub fn Sketch.slide(self) -> Int { @knee_back - @size(:thigh_length) }

pub fn Sketch.head_top(self) -> Int { @shoulder + 255 }
pub fn Sketch.shoulder_joint(self) -> Point { at(100, @shoulder - joint_depth) }

// A guessed top still has to be above a measured underside.
pub fn Sketch.table_top(self) -> Int { max(@size(:table_top), @size(:underside)) }

pub fn Sketch.bedside(self) -> Int { @width / 2 + 20 }
pub fn Sketch.mattress(self) -> Int { max(@size(:bed_lowest), min(@seat, @size(:bed_highest))) }

// The hand is on top of the push rim, or else resting in front of the elbow.
pub fn Sketch.hand_target(self) -> Point {
  if @is_pushing { at(axle, @chair.rim_top()) } else { @resting_hand() }
}

pub fn Sketch.resting_hand(self) -> Point { at(380, @elbow + 30) }

pub data Arm { shoulder: Point, elbow: Point, hand: Point }

// Bends the arm to put the palm on the target. An arm that's too short points at it instead.
pub fn Sketch.arm_to(self, target: Point) -> Arm {
  shoulder = @shoulder_joint()
  whole = F64(@size(:arm_length) - joint_depth)
  upper = F64(shoulder.y - @elbow - 35).clamp(whole * 0.4, whole * 0.6)
  lower = whole - upper

  (across, up) = (F64(target.x - shoulder.x), F64(target.y - shoulder.y))
  distance = across.hypot(up).clamp(whole * 0.25, whole)
  heading = up.atan2(across)
  cosine = (upper * upper + distance * distance - lower * lower) / (2.0 * upper * distance)
  bend = cosine.clamp(-1.0, 1.0).acos()
  Arm {
    shoulder,
    elbow: toward(shoulder, heading - bend, upper),
    hand: toward(shoulder, heading, distance),
  }
}

pub fn toward(from: Point, angle: F64, distance: F64) -> Point {
  (across, up) = (distance * angle.cos(), distance * angle.sin())
  at(from.x + across.round().to_int_clamped(), from.y + up.round().to_int_clamped())
}

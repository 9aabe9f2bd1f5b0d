// The sample range, and a chair that's put together from it. No part is a real product.
// Lengths are in millimeters, and those along the chair are measured forward from the backrest.
import json { Json }
import ./measures { Amount }

pub type SeatWidth = Int where 380 <= it <= 560 and (it - 380) % 30 == 0
pub type SeatDepth = Int where 380 <= it <= 500 and (it - 380) % 30 == 0

// From the floor to the bare seat, which the cushion lies on.
pub type FrameHeight = Int where 340 <= it <= 500 and it % 20 == 0

// From the bare seat to the top of the armrests.
pub type ArmrestHeight = Int where 180 <= it <= 360 and it % 10 == 0

// From the floor to the top of the footplates.
pub type PlateHeight = Int where 50 <= it <= 200 and it % 10 == 0

// The types above are the only place where the sizes are given, and none reaches a meter. These
// list them, from the least.
const lengths = List.filled_by(1000, millimeters => millimeters)
pub const seat_widths = lengths.filter_map(it => SeatWidth.of(it))
pub const seat_depths = lengths.filter_map(it => SeatDepth.of(it))
pub const frame_heights = lengths.filter_map(it => FrameHeight.of(it))
pub const armrest_heights = lengths.filter_map(it => ArmrestHeight.of(it))
pub const plate_heights = lengths.filter_map(it => PlateHeight.of(it))

// `adds` is how much wider than its seat the wheels make the chair.
pub table Wheels | label: Str          | diameter: Amount | adds: Amount | has_rims: Bool {
  transit        | "Transit 12 in"     | 315              | 150          | false
  small          | "Self-propel 20 in" | 510              | 200          | true
  medium         | "Self-propel 22 in" | 560              | 200          | true
  large          | "Self-propel 24 in" | 610              | 200          | true
  cambered       | "Cambered 24 in"    | 610              | 270          | true
}

// `softness` is how far 100 kg sinks into the cushion, and `rated_load` is in kilograms.
pub table Cushion | label: Str       | thickness: Amount | softness: Amount | rated_load: Amount {
  pad             | "Comfort pad"    | 25                | 18               | 80
  foam            | "Standard foam"  | 50                | 36               | 100
  gel             | "Gel and foam"   | 65                | 30               | 130
  contoured       | "Contoured foam" | 80                | 38               | 150
  air             | "Deep air cell"  | 100               | 48               | 160
}

pub table Armrests | label: Str               | length: Amount | lifts_away: Bool {
  fixed            | "Full length, fixed"     | 400            | false
  flip_back        | "Full length, flip-back" | 400            | true
  desk             | "Desk length, flip-back" | 250            | true
}

pub table Footrests | label: Str          | has_plates: Bool | clears_floor: Bool {
  without           | "No footrests"      | false            | true
  swing_away        | "Swing-away plates" | true             | true
  footboard         | "Fixed footboard"   | true             | false
}

pub Wheels is Json
pub Cushion is Json
pub Armrests is Json
pub Footrests is Json

pub data Chair {
  seat_width: SeatWidth = 440,
  seat_depth: SeatDepth = 440,
  frame_height: FrameHeight = 460,
  wheels: Wheels = :large,
  cushion: Cushion = :foam,
  armrests: Armrests = :flip_back,
  armrest_height: ArmrestHeight = 240,
  footrests: Footrests = :swing_away,
  plate_height: PlateHeight = 70,
}

pub Chair is Json

// A chair as a file has to give it. Read as a Chair, a missing choice would take its default.
pub data WholeChair {
  seat_width: SeatWidth,
  seat_depth: SeatDepth,
  frame_height: FrameHeight,
  wheels: Wheels,
  cushion: Cushion,
  armrests: Armrests,
  armrest_height: ArmrestHeight,
  footrests: Footrests,
  plate_height: PlateHeight,
}

pub WholeChair is Json

// The push rim is this far inside the tire.
pub const rim_inset = 35

// The footplates end this far in front of the seat.
pub const plate_reach = 200

// The rear axle is this far in front of the backrest.
pub const axle = 60

// The handles end this far behind the axle.
pub const handle_reach = 230

pub fn Chair.behind_axle(self) -> Int { max(@wheels.diameter.ceil_div(2), handle_reach) }
pub fn Chair.overall_width(self) -> Int { @seat_width + @wheels.adds }
pub fn Chair.armrest_top(self) -> Int { @frame_height + @armrest_height }
pub fn Chair.rim_top(self) -> Int { @wheels.diameter - rim_inset }

// In kilograms. The wider seats come on a heavier frame.
pub fn Chair.rated_load(self) -> Int {
  if @seat_width >= 500 { 160 } else { 125 }
}

// How thick the cushion is under someone. The sinking is rounded down, which errs toward a higher
// seat, and stops when a fifth of the cushion is left.
pub fn Cushion.compressed(self, weight: Amount) -> Int {
  claim result == @thickness - min(weight * @softness / 100, @thickness * 4 / 5)

  // Sitting on a cushion always flattens it a little, and never makes it vanish.
  claim 0 < result <= @thickness
  claim if weight >= 20 { result < @thickness }

  sinking = weight * @softness / 100
  max(@thickness - sinking, @thickness.ceil_div(5))
}

pub proof fn a_heavier_sitter_never_sits_higher(cushion: Cushion, light: Amount, heavy: Amount) {
  claim if light <= heavy { cushion.compressed(heavy) <= cushion.compressed(light) }
}

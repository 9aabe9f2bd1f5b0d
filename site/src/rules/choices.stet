// A chair as a list of choices, each of which can be described and changed by itself.
import ./chair {
  ArmrestHeight, Armrests, Chair, Cushion, Footrests, FrameHeight, PlateHeight, SeatDepth,
  SeatWidth, Wheels, armrest_heights, frame_heights, plate_heights, seat_depths, seat_widths,
}
import ./measures { Amount }

pub table Part   | label: Str {
  cushion        | "Cushion"
  seat_width     | "Seat width"
  seat_depth     | "Seat depth"
  frame_height   | "Frame height"
  wheels         | "Wheels"
  armrests       | "Armrests"
  armrest_height | "Armrest height"
  footrests      | "Footrests"
  plate_height   | "Footplate height"
}

pub type Choice =
  | cushion(Cushion)
  | seat_width(SeatWidth)
  | seat_depth(SeatDepth)
  | frame_height(FrameHeight)
  | wheels(Wheels)
  | armrests(Armrests)
  | armrest_height(ArmrestHeight)
  | footrests(Footrests)
  | plate_height(PlateHeight)

// All that the range offers for this part. Sizes go from the least.
pub fn Part.options(self) -> List<Choice> {
  claim every choice: Choice { result.has(choice) == (choice.part() == self) }

  match self {
    :cushion => Cushion.all.map(it => Choice.cushion(it))
    :seat_width => seat_widths.map(it => Choice.seat_width(it))
    :seat_depth => seat_depths.map(it => Choice.seat_depth(it))
    :frame_height => frame_heights.map(it => Choice.frame_height(it))
    :wheels => Wheels.all.map(it => Choice.wheels(it))
    :armrests => Armrests.all.map(it => Choice.armrests(it))
    :armrest_height => armrest_heights.map(it => Choice.armrest_height(it))
    :footrests => Footrests.all.map(it => Choice.footrests(it))
    :plate_height => plate_heights.map(it => Choice.plate_height(it))
  }
}

// A chair without plates has no choice of their height.
pub fn choices(chair: Chair) -> List<Choice> {
  var found: List<Choice> = [
    :cushion(chair.cushion),
    :seat_width(chair.seat_width),
    :seat_depth(chair.seat_depth),
    :frame_height(chair.frame_height),
    :wheels(chair.wheels),
    :armrests(chair.armrests),
    :armrest_height(chair.armrest_height),
    :footrests(chair.footrests),
  ]
  if chair.footrests.has_plates { found.push(:plate_height(chair.plate_height)) }
  found
}

// The choices in `to` that `from` doesn't have.
pub fn changes(from: Chair, to: Chair) -> List<Choice> {
  before = choices(from)
  choices(to).filter(choice => not before.has(choice))
}

pub fn Choice.applied_to(self, chair: Chair) -> Chair {
  match self {
    :cushion(cushion) => Chair { ..chair, cushion }
    :seat_width(seat_width) => Chair { ..chair, seat_width }
    :seat_depth(seat_depth) => Chair { ..chair, seat_depth }
    :frame_height(frame_height) => Chair { ..chair, frame_height }
    :wheels(wheels) => Chair { ..chair, wheels }
    :armrests(armrests) => Chair { ..chair, armrests }
    :armrest_height(armrest_height) => Chair { ..chair, armrest_height }
    :footrests(footrests) => Chair { ..chair, footrests }
    :plate_height(plate_height) => Chair { ..chair, plate_height }
  }
}

pub fn Choice.part(self) -> Part {
  match self {
    :cushion(_) => :cushion
    :seat_width(_) => :seat_width
    :seat_depth(_) => :seat_depth
    :frame_height(_) => :frame_height
    :wheels(_) => :wheels
    :armrests(_) => :armrests
    :armrest_height(_) => :armrest_height
    :footrests(_) => :footrests
    :plate_height(_) => :plate_height
  }
}

// In millimeters. This is none for a choice that's a kind of part, such as a cushion.
pub fn Choice.size(self) -> Int? {
  match self {
    :seat_width(size) => size
    :seat_depth(size) => size
    :frame_height(size) => size
    :armrest_height(size) => size
    :plate_height(size) => size
    :cushion(_) | :wheels(_) | :armrests(_) | :footrests(_) => none
  }
}

pub fn Choice.label(self) -> Text {
  match self {
    :cushion(cushion) => cushion.label
    :wheels(wheels) => wheels.label
    :armrests(armrests) => armrests.label
    :footrests(footrests) => footrests.label
    :seat_width(size) => "{size} mm"
    :seat_depth(size) => "{size} mm"
    :frame_height(size) => "{size} mm"
    :armrest_height(size) => "{size} mm"
    :plate_height(size) => "{size} mm"
  }
}

// What the choice comes to in this chair, for someone of this weight.
pub fn Choice.detail(self, base: Chair, weight: Amount?) -> Text {
  chair = @applied_to(base)
  match self {
    :cushion(cushion) => cushion_detail(cushion, weight)
    :seat_width(_) => "Between the armrests"
    :seat_depth(_) => "From the backrest to the front edge"
    :frame_height(_) => "From the floor, without the cushion"
    :wheels(wheels) => "{wheels.diameter} mm across, for a chair {chair.overall_width()} mm wide"
    :armrests(armrests) => "{armrests.length} mm long"
    :armrest_height(_) => "Above the frame, so {chair.armrest_top()} mm from the floor"
    :footrests(:without) => "The feet go on the floor"
    :footrests(:swing_away) => "Two plates that swing aside"
    :footrests(:footboard) => "One board that stays in place"
    :plate_height(height) => "From the floor, so {chair.frame_height - height} mm below the frame"
  }
}

fn cushion_detail(cushion: Cushion, weight: Amount?) -> Text {
  sat_on = if weight is some(known) { "{cushion.compressed(known)} mm" } else { "unchecked" }
  "{cushion.thickness} mm thick, {sat_on} when sat on"
}

// Each thing that's checked, and how. The limits are rules of thumb that go with the sample range.
import ./chair { Chair }
import ./measures { Group, Measure }
import ./seated { Seated }
import ./turn { Turn, corridor_needed }

// At a meal, the table's edge is this far in front of the backrest.
pub const table_edge = 350

// The seat has to end at least this far behind the back of the knees.
pub const least_behind_knees = 25

// A topic in the group `body` is about the sitter and the chair, wherever they are.
pub table Topic | group: Group | label: Str {
  floor         | :body        | "Feet to the floor"
  plates        | :body        | "Feet on the footplates"
  feet_free     | :body        | "Room to push with the feet"
  feet_carried  | :body        | "Feet kept off the ground"
  rims          | :body        | "Push rims"
  reach         | :body        | "Reach to the wheels"
  hips          | :body        | "Seat width"
  thighs        | :body        | "Seat depth"
  elbows        | :body        | "Armrest height"
  cushion_load  | :body        | "Cushion load"
  frame_load    | :body        | "Frame load"
  knees         | :table       | "Knees under the table"
  armrests      | :table       | "Armrests at the table"
  table_legs    | :table       | "Between the table legs"
  toes          | :table       | "Room for the toes"
  eating        | :table       | "Height for eating"
  doorway       | :door        | "Through the opening"
  threshold     | :door        | "Over the threshold"
  turning_in    | :door        | "Turning in"
  turning_out   | :door        | "Turning out"
  transfer      | :bed         | "Level with the mattress"
  armrest_away  | :bed         | "Armrest out of the way"
  footrest_away | :bed         | "Footrests out of the way"
}

// Whether a topic applies never depends on a measurement, so leaving one out can't hide a check.
pub fn Topic.applies_to(self, seated: Seated) -> Bool {
  has_plates = seated.chair.footrests.has_plates
  match self {
    :floor => seated.mobility.uses_feet or not has_plates
    :plates => seated.has_plates_down()
    :feet_free => seated.mobility.uses_feet and has_plates
    :feet_carried => not seated.mobility.uses_feet and not has_plates
    :rims => seated.mobility.uses_hands and not seated.chair.wheels.has_rims
    :reach => seated.mobility.uses_hands and seated.chair.wheels.has_rims
    :turning_in | :turning_out => seated.approach != :straight
    else => true
  }
}

// A turn is only checked at a door that's said to have one.
pub fn Topic.lacks_approach(self, seated: Seated) -> Bool {
  self is :turning_in | :turning_out and seated.approach != :turn
}

pub table needs(topic: Topic) -> List<Measure> {
  :floor or :plates            => [:weight, :lower_leg]
  :reach                       => [:weight, :shoulder_height, :arm_length]
  :hips                        => [:hip_width]
  :thighs                      => [:thigh_length]
  :elbows                      => [:weight, :elbow_height]
  :cushion_load or :frame_load => [:weight]
  :knees                       => [:weight, :lower_leg, :thigh_thickness, :underside, :table_clearance]
  :armrests                    => [:underside, :table_clearance]
  :table_legs                  => [:hip_width, :elbow_width, :leg_gap, :table_clearance]
  :toes                        => [:thigh_length, :shoe_length, :free_depth, :table_clearance]
  :eating                      => [:weight, :elbow_height, :table_top]
  :doorway                     => [:hip_width, :elbow_width, :opening, :door_clearance]
  :threshold                   => [:threshold]
  :transfer                    => [:weight, :bed_lowest, :bed_highest]
  :turning_in or :turning_out  => [:hip_width, :elbow_width, :thigh_length, :shoe_length, :opening, :corridor, :door_clearance]
  :feet_free or :feet_carried or :rims or :armrest_away or :footrest_away => []
}

// An amount, and the limits that it should be within, which it may touch.
pub data Gauge { amount: Int, least: Int? = none, most: Int? = none }

// How far the amount is above its limits, or below them if this is negative.
pub fn Gauge.excess(self) -> Int {
  if @least is some(least) and @amount < least { return @amount - least }
  if @most is some(most) and @amount > most { return @amount - most }
  0
}

// How far the amount is above its least, or short of it if this is negative.
pub fn Gauge.spare(self) -> Int? { @amount - (try @least) }

pub type Outcome = measured(Gauge) | has_part | lacks_part

pub fn Outcome.is_fine(self) -> Bool {
  match self {
    :measured(gauge) => gauge.excess() == 0
    :has_part => true
    :lacks_part => false
  }
}

fn between(amount: Int, least: Int, most: Int) -> Outcome {
  :measured(Gauge { amount, least, most })
}

fn at_least(amount: Int, least: Int) -> Outcome { :measured(Gauge { amount, least }) }
fn at_most(amount: Int, most: Int) -> Outcome { :measured(Gauge { amount, most }) }

fn equipped(has_part: Bool) -> Outcome {
  if has_part { :has_part } else { :lacks_part }
}

// The room on each side when the chair is in the middle of a gap. An odd millimeter doesn't count.
fn room_each_side(seated: Seated, gap: Measure) -> Int? {
  ((try seated.amount(gap)) - (try seated.width())).floor_div(2)
}

fn clears_table(room: Int, seated: Seated) -> Outcome? {
  at_least(room, try seated.amount(:table_clearance))
}

// Armrests can keep clear of a table by going under it, or by being too short to reach it.
fn armrest_room(seated: Seated) -> Int? {
  below = (try seated.amount(:underside)) - seated.chair.armrest_top()
  if short_of_table(seated.chair) is some(gap) { max(below, gap) } else { below }
}

// How far before the table's edge the armrests end, if they do.
pub fn short_of_table(chair: Chair) -> Int? {
  if chair.armrests.length < table_edge { table_edge - chair.armrests.length } else { none }
}

fn room_to_turn(turn: Turn, seated: Seated) -> Outcome? {
  at_least(try seated.amount(:corridor), try corridor_needed(turn, seated))
}

// How far the seat is above the nearest height that the mattress can be set to.
fn step_to_bed(seated: Seated) -> Int? {
  seat = try seated.seat_height()
  seat - max(try seated.amount(:bed_lowest), min(seat, try seated.amount(:bed_highest)))
}

// This is none if the topic can't be checked.
pub fn check(topic: Topic, seated: Seated) -> Outcome? {
  claim (result is none)
    == (topic.lacks_approach(seated)
      or needs(topic).any(measure => not seated.readings.has(measure)))

  // These let a proof speak of a chair that the code never tried.
  claim never panics
  claim if result is some(:measured(gauge)) {
    [gauge.amount, gauge.least else 0, gauge.most else 0].all(it => -50_000 <= it <= 50_000)
  }

  if topic.lacks_approach(seated) { return none }
  chair = seated.chair
  match topic {
    :floor => between(try seated.hanging_sole(), -30, 0)
    :plates => between((try seated.hanging_sole()) - chair.plate_height, -30, 0)
    :feet_free | :footrest_away => equipped(chair.footrests.clears_floor)
    :feet_carried => equipped(chair.footrests.has_plates)
    :rims => equipped(chair.wheels.has_rims)
    :reach => between(chair.rim_top() - (try seated.hanging_palm()), 70, 200)
    :hips => between(chair.seat_width - (try seated.amount(:hip_width)), 20, 60)
    :thighs =>
      between((try seated.amount(:thigh_length)) - chair.seat_depth, least_behind_knees, 75)
    :elbows => between(chair.armrest_top() - (try seated.elbow()), -10, 30)
    :cushion_load => at_most(try seated.amount(:weight), chair.cushion.rated_load)
    :frame_load => at_most(try seated.amount(:weight), chair.rated_load())
    :knees => clears_table((try seated.amount(:underside)) - (try seated.knee_top()), seated)
    :armrests => clears_table(try armrest_room(seated), seated)
    :table_legs => clears_table(try room_each_side(seated, :leg_gap), seated)
    :toes =>
      clears_table(table_edge + (try seated.amount(:free_depth)) - (try seated.front()), seated)
    :eating => at_most((try seated.amount(:table_top)) - (try seated.elbow()), 120)
    :doorway => at_least(try room_each_side(seated, :opening), try seated.amount(:door_clearance))
    :threshold => at_most(try seated.amount(:threshold), 15)
    :turning_in => room_to_turn(:inward, seated)
    :turning_out => room_to_turn(:outward, seated)
    :transfer => between(try step_to_bed(seated), -25, 25)
    :armrest_away => equipped(chair.armrests.lifts_away)
  }
}

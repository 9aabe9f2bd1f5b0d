// The things that people measure, and how what they type becomes a number.
import json { Json }

// Millimeters, or kilograms for a weight.
pub type Amount = Int where 0 <= it <= 4000

pub type Group = body | clearance | table | door | bed

// The limits are wide. They're there to catch a slip, such as centimeters typed for millimeters.
pub table Measure | group: Group | label: Str            | least: Amount | most: Amount {
  weight          | :body        | "Weight"              | 20            | 350
  hip_width       | :body        | "Hip width"           | 200           | 900
  elbow_width     | :body        | "Width across elbows" | 250           | 1100
  thigh_length    | :body        | "Thigh length"        | 250           | 750
  thigh_thickness | :body        | "Thigh thickness"     | 50            | 400
  lower_leg       | :body        | "Lower leg"           | 200           | 700
  shoe_length     | :body        | "Shoe length"         | 130           | 420
  elbow_height    | :body        | "Elbow height"        | 80            | 450
  shoulder_height | :body        | "Shoulder height"     | 300           | 850
  arm_length      | :body        | "Arm length"          | 300           | 950
  table_clearance | :clearance   | "Table clearance"     | 0             | 200
  door_clearance  | :clearance   | "Door clearance"      | 0             | 200
  underside       | :table       | "Underside height"    | 250           | 1300
  table_top       | :table       | "Top height"          | 250           | 1400
  leg_gap         | :table       | "Gap between legs"    | 200           | 4000
  free_depth      | :table       | "Free depth"          | 100           | 4000
  opening         | :door        | "Clear opening"       | 300           | 2500
  threshold       | :door        | "Threshold"           | 0             | 250
  corridor        | :door        | "Corridor width"      | 500           | 4000
  bed_lowest      | :bed         | "Lowest height"       | 100           | 1200
  bed_highest     | :bed         | "Highest height"      | 100           | 1200
}

pub Measure is Json

pub fn Measure.unit(self) -> Str {
  if self == :weight { "kg" } else { "mm" }
}

pub fn Group.measures(self) -> List<Measure> {
  claim every measure: Measure { result.has(measure) == (measure.group == self) }

  Measure.all.filter(it => it.group == self)
}

// What's in each field, exactly as it was typed. Keeping the text, and not the last good number,
// means that a check can never go on using a value that's no longer on the screen.
pub type Entries = Map<Measure, Text>

pub type Entry = blank | not_whole | out_of_range | contradicts(Measure) | valid(Amount)

fn parse(entries: Entries, measure: Measure) -> Entry {
  text = entries.get(measure) else return :blank
  number = text.trim().to_int() else return if text.is_blank() { :blank } else { :not_whole }
  if measure.least <= number <= measure.most { :valid(number) } else { :out_of_range }
}

// Some measures come in pairs, in which the first can't be more than the second.
table pair_of(measure: Measure) -> (Measure, Measure)? {
  :underside or :table_top          => (:underside, :table_top)
  :bed_lowest or :bed_highest       => (:bed_lowest, :bed_highest)
  :elbow_height or :shoulder_height => (:elbow_height, :shoulder_height)
  else                              => none
}

// The number that a field stands for, if it's one to rely on. The claims are stated with this, so
// it uses neither `parse` nor `pair_of`.
pub spec fn number_typed(entries: Entries, measure: Measure) -> Int? {
  is_in_doubt = is_swapped(entries, measure, :underside, :table_top)
    or is_swapped(entries, measure, :bed_lowest, :bed_highest)
    or is_swapped(entries, measure, :elbow_height, :shoulder_height)
  if is_in_doubt { none } else { number_in_limits(entries, measure) }
}

spec fn number_in_limits(entries: Entries, measure: Measure) -> Int? {
  number = try (try entries.get(measure)).trim().to_int()
  if measure.least <= number <= measure.most { number } else { none }
}

// Whether the measure is one of this pair, and the pair is the wrong way round.
spec fn is_swapped(entries: Entries, measure: Measure, lower: Measure, upper: Measure) -> Bool {
  (measure == lower or measure == upper)
    and number_in_limits(entries, lower) is some(low)
    and number_in_limits(entries, upper) is some(high)
    and low > high
}

// If a pair is the wrong way round, there's no telling which is the slip, so neither is used.
pub fn read_entry(entries: Entries, measure: Measure) -> Entry {
  spec number = entries.get(measure)?.trim().to_int()
  claim if result is :valid(amount) {
    number == some(Int(amount)) and measure.least <= amount <= measure.most
  }

  claim if number is some(typed) and measure.least <= typed <= measure.most {
    result is :valid(_) or (result is :contradicts(_) and pair_of(measure) is not none)
  }

  // So a field is marked unchecked just when the checks go without it.
  claim (result is :valid(_)) == (number_typed(entries, measure) is not none)

  (lower, upper) = pair_of(measure) else return parse(entries, measure)
  if parse(entries, lower) is :valid(low) and parse(entries, upper) is :valid(high) and low > high {
    return :contradicts(if measure == lower { upper } else { lower })
  }

  parse(entries, measure)
}

// The measurements that can be relied on. A missing one is absent, and never has a default.
pub type Readings = Map<Measure, Amount>

// `shared` has the body and the clearances, and `own` has one piece of furniture.
pub fn read_amount(shared: Entries, own: Entries, measure: Measure) -> Amount? {
  spec fields = if measure.group is :table | :door | :bed { own } else { shared }
  claim result == number_typed(fields, measure)

  is_shared = measure.group is :body | :clearance
  entry = if is_shared { read_entry(shared, measure) } else { read_entry(own, measure) }
  if entry is :valid(amount) { amount } else { none }
}

pub fn read_all(shared: Entries, own: Entries) -> Readings {
  claim every measure: Measure { result.get(measure) == read_amount(shared, own, measure) }

  // Nothing stands in for a field that's blank, mistyped or out of range, and no good one is lost.
  claim every measure: Measure {
    fields = if measure.group is :table | :door | :bed { own } else { shared }
    result.get(measure) == number_typed(fields, measure)
  }

  var readings = Readings()
  for at, measure in Measure.all {
    invariant every other: Measure {
      readings.get(other) == if Int(other) < at { read_amount(shared, own, other) } else { none }
    }

    if read_amount(shared, own, measure) is some(amount) { readings[measure] = amount }
  }

  readings
}

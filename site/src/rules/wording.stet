// Findings and verdicts in plain words, for the screen and for the supplier's list alike.
import unicode
import ./checks { Gauge, Topic, needs, short_of_table }
import ./measures { Group, Measure }
import ./seated { Seated }
import ./verdict { Finding, Status, Verdict }

pub fn describe(finding: Finding, seated: Seated) -> Text {
  said = outcome_in_words(finding, seated)
  if finding.topic == :doorway { "{said} {turn_is_apart}" } else { said }
}

const turn_is_apart = "Any turn into the doorway has checks of its own."

pub const turn_remark = "A turn is checked as a quarter turn on the spot. Shunting back and forth may need less room. The door's own swing isn't checked."

fn outcome_in_words(finding: Finding, seated: Seated) -> Text {
  match finding.outcome {
    none => request(finding.topic, seated)
    some(:measured(gauge)) if finding.topic is :turning_in | :turning_out => turn_in_words(gauge)
    some(:measured(gauge)) => {
      "{state(finding.topic, gauge.amount, seated)}. {aim(finding.topic, gauge)}."
    }
    some(:has_part) => with_part(finding.topic)
    some(:lacks_part) => without_part(finding.topic)
  }
}

// The supplier's list has no other point for a measurement that a check needs, so a check that asks
// for the approach names those too. The corridor width has no field until then.
fn request(topic: Topic, seated: Seated) -> Text {
  if topic == :threshold {
    return "Measure the threshold's height, or enter 0 if it's level."
  }

  missing = needs(topic).filter(measure => not seated.readings.has(measure))
  if not topic.lacks_approach(seated) { return "Needs {names_of(missing)}." }

  asked = "Needs the door's approach: straight on, or with a turn."
  others = missing.filter(measure => measure != :corridor)
  if others.is_empty() { asked } else { "{asked} A turn also needs {names_of(others)}." }
}

fn names_of(missing: [Measure]) -> Text {
  var names = missing.map(measure => unicode.lower(measure.label))
  last = names.pop() else panic("only a missing measurement leaves a topic unchecked")
  if names.is_empty() { last } else { "{names.join(", ")} and {last}" }
}

// Says an amount without its sign, in words that suit the sign.
fn signed(amount: Int, above: Str, below: Str) -> Text {
  "{amount.abs()} mm {if amount >= 0 { above } else { below }}"
}

fn turn_in_words(corridor: Gauge) -> Text {
  needed = corridor.least else panic("a turn always needs some corridor")
  spare = corridor.amount - needed
  left = if spare >= 0 { "has {spare} mm to spare" } else { "is {-spare} mm short" }
  "The turn needs a corridor of {needed} mm, with your clearance. This one {left}."
}

fn state(topic: Topic, amount: Int, seated: Seated) -> Text {
  match topic {
    :floor if seated.chair.footrests == :footboard => feet_without_footboard(amount)
    :floor => feet(amount, "the floor")
    :plates => feet(amount, "the footplates")
    :reach => "A hanging palm is {signed(amount, "below", "above")} the top of the push rim"
    :hips => "The seat is {signed(amount, "wider", "narrower")} than the hips"
    :thighs => "The seat ends {signed(amount, "behind", "past")} the back of the knees"
    :elbows => "The armrests are {signed(amount, "above", "below")} the elbows"
    :cushion_load | :frame_load => "The sitter weighs {amount} kg"
    :knees => "The knees are {signed(amount, "below", "above")} the underside"
    :armrests => armrests(amount, seated)
    :table_legs | :doorway => "There's {signed(amount, "to spare", "too little")} on each side"
    :toes => "There's {signed(amount, "to spare", "too little")} in front"
    :eating => "The top is {signed(amount, "above", "below")} the elbows"
    :threshold => "The threshold is {amount} mm high"
    :transfer if amount == 0 => "The mattress can be level with the seat"
    :transfer => "At best, the seat is {signed(amount, "above", "below")} the mattress"
    else => panic("{topic.name} is about a part, and has no amount")
  }
}

fn feet(gap: Int, support: Str) -> Text {
  if gap > 0 { return "The feet hang {gap} mm above {support}" }
  if gap == 0 { return "The feet just reach {support}" }
  "The feet rest on {support}, which lifts the knees {-gap} mm"
}

// The feet are on the board, but this still says whether the seat is low enough to push from.
fn feet_without_footboard(gap: Int) -> Text {
  start = "Without the footboard, the feet would"
  if gap > 0 { return "{start} hang {gap} mm above the floor" }
  if gap == 0 { return "{start} just reach the floor" }
  "{start} rest on the floor, which would lift the knees {-gap} mm"
}

fn armrests(room: Int, seated: Seated) -> Text {
  if short_of_table(seated.chair) == room { return "The armrests end {room} mm before the table" }
  "The armrests are {signed(room, "below", "above")} the underside"
}

fn aim(topic: Topic, gauge: Gauge) -> Text {
  match (gauge.least, gauge.most) {
    (some(least), some(most)) => aim_between(topic, least, most)
    (some(least), none) if gauge.excess() == 0 => "Your clearance is {least} mm"
    (some(least), none) => "That's {-gauge.excess()} mm short of your {least} mm clearance"
    (none, some(most)) if topic == :cushion_load => "The cushion is rated for {most} kg"
    (none, some(most)) if topic == :frame_load => "The frame is rated for {most} kg"
    (none, some(most)) => "The limit is {most} mm{if topic == :eating { " above" } else { "" }}"
    (none, none) => panic("every gauge has a limit")
  }
}

fn aim_between(topic: Topic, least: Int, most: Int) -> Text {
  match topic {
    :floor | :plates => "They should touch, and lift the knees by {-least} mm at most"
    :reach => "Aim for {least} to {most} mm below"
    :hips => "Aim for {least} to {most} mm wider"
    :thighs => "Aim for {least} to {most} mm behind"
    else => "Aim for {-least} mm below to {most} mm above"
  }
}

table with_part(topic: Topic) -> Str {
  :feet_free     => "The footrests swing out of the way."
  :armrest_away  => "The armrest flips back, for moving across."
  :footrest_away => "Nothing is in the way of the feet."
  else           => "The chair has what's needed."
}

table without_part(topic: Topic) -> Str {
  :feet_free     => "A fixed footboard is in the way of pushing with the feet."
  :feet_carried  => "With no footrests, the feet could drag or catch as the chair rolls."
  :rims          => "Transit wheels have no push rims, so the hands can't drive them."
  :armrest_away  => "A fixed armrest is in the way of moving across."
  :footrest_away => "A fixed footboard is in the way of putting the feet down."
  else           => "The chair lacks what's needed."
}

// This is a remark, and not an unchecked point, since no measurement would settle it.
pub fn plates_remark(seated: Seated) -> Text? {
  if not seated.has_plates_aside() { return none }
  "The plates are taken as swung aside, to push with the feet, so their height isn't checked."
}

pub data Label { key status: Status, text: Text }

// What a scene is marked with. One that has a concern and a missing measurement gets both labels.
pub fn labels(group: Group, verdict: Verdict) -> List<Label> {
  claim result.any(it => it.status == :fine) == verdict.is_clear()
  claim result.any(it => it.status == :concern) == (verdict.concerns > 0)
  claim result.any(it => it.status == :unchecked) == (verdict.unchecked > 0)

  // People go by the words, so those are held to the verdict too.
  claim result.any(it => it.text == "Usable") == (group != :body and verdict.is_clear())
  claim result.any(it => it.text == "Fits") == (group == :body and verdict.is_clear())
  claim result.any(it => it.text == "Not usable") == (group != :body and verdict.concerns > 0)
  claim if verdict.unchecked > 0 { result.any(it => it.text == "{verdict.unchecked} unchecked") }

  is_chair = group == :body
  var found = List<Label>()
  if verdict.is_clear() {
    found.push(Label { status: :fine, text: if is_chair { "Fits" } else { "Usable" } })
  }

  if verdict.concerns > 0 {
    count = verdict.concerns.with_noun("concern", "concerns")
    found.push(Label { status: :concern, text: if is_chair { count } else { "Not usable" } })
  }

  if verdict.unchecked > 0 {
    found.push(Label { status: :unchecked, text: "{verdict.unchecked} unchecked" })
  }

  found
}

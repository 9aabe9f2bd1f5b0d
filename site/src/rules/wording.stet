// Findings and verdicts in plain words, for the screen and for the supplier's list alike.
import unicode
import ./checks { Gauge, Topic, needs, short_of_table }
import ./measures { Group, Measure }
import ./seated { Seated }
import ./verdict { Finding, Status, Verdict }

pub fn describe(finding: Finding, seated: Seated) -> Text {
  said = outcome_in_words(finding, seated)
  if finding.topic == :doorway { "{said} {turn_is_apart}" } else { said }
}

const turn_is_apart = "Any turn into the doorway has checks of its own."

pub const turn_remark = "A turn is checked as a quarter turn on the spot. Shunting back and forth may need less room. The door's own swing isn't checked."

fn outcome_in_words(finding: Finding, seated: Seated) -> Text {
  match finding.outcome {
    none => request(finding.topic, seated)
    some(:measured(gauge)) if finding.topic is :turning_in | :turning_out => turn_in_words(gauge)
    some(:measured(gauge)) => {
      "{state(finding.topic, gauge.amount, seated)}. {aim(finding.topic, gauge)}."
    }
    some(:has_part) => with_part(finding.topic)
    some(:lacks_part) => without_part(finding.topic)
  }
}

// The supplier's list has no other point for a measurement that a check needs, so a check that asks
// for the approach names those too. The corridor width has no field until then.
fn request(topic: Topic, seated: Seated) -> Text {
  if topic == :threshold {
    return "Measure the threshold's height, or enter 0 if it's level."
  }

  missing = needs(topic).filter(measure => not seated.readings.has(measure))
  if not topic.lacks_approach(seated) { return "Needs {names_of(missing)}." }

  asked = "Needs the door's approach: straight on, or with a turn."
  others = missing.filter(measure => measure != :corridor)
  if others.is_empty() { asked } else { "{asked} A turn also needs {names_of(others)}." }
}

fn names_of(missing: [Measure]) -> Text {
  var names = missing.map(measure => unicode.lower(measure.label))
  last = names.pop() else panic("only a missing measurement leaves a topic unchecked")
  if names.is_empty() { last } else { "{names.join(", ")} and {last}" }
}

// Says an amount without its sign, in words that suit the sign.
fn signed(amount: Int, above: Str, below: Str) -> Text {
  "{amount.abs()} mm {if amount >= 0 { above } else { below }}"
}

fn turn_in_words(corridor: Gauge) -> Text {
  needed = corridor.least else panic("a turn always needs some corridor")
  spare = corridor.amount - needed
  left = if spare >= 0 { "has {spare} mm to spare" } else { "is {-spare} mm short" }
  "The turn needs a corridor of {needed} mm, with your clearance. This one {left}."
}

fn state(topic: Topic, amount: Int, seated: Seated) -> Text {
  match topic {
    :floor if seated.chair.footrests == :footboard => feet(amount, "the floor", :without_footboard)
    :floor => feet(amount, "the floor", :as_they_are)
    :plates => feet(amount, "the footplates", :as_they_are)
    :reach => "A hanging palm is {signed(amount, "below", "above")} the top of the push rim"
    :hips => "The seat is {signed(amount, "wider", "narrower")} than the hips"
    :thighs => "The seat ends {signed(amount, "behind", "past")} the back of the knees"
    :elbows => "The armrests are {signed(amount, "above", "below")} the elbows"
    :cushion_load | :frame_load => "The sitter weighs {amount} kg"
    :knees => "The knees are {signed(amount, "below", "above")} the underside"
    :armrests => armrests(amount, seated)
    :table_legs | :doorway => "There's {signed(amount, "to spare", "too little")} on each side"
    :toes => "There's {signed(amount, "to spare", "too little")} in front"
    :eating => "The top is {signed(amount, "above", "below")} the elbows"
    :threshold => "The threshold is {amount} mm high"
    :transfer if amount == 0 => "The mattress can be level with the seat"
    :transfer => "At best, the seat is {signed(amount, "above", "below")} the mattress"
    else => panic("{topic.name} is about a part, and has no amount")
  }
}

// Feet on a footboard aren't on the floor, but where they would be without it still says whether
// the seat is low enough to push from.
table Mood          | subject: Str                            | lifts: Str {
  as_they_are       | "The feet"                              | "lifts"
  without_footboard | "Without the footboard, the feet would" | "would lift"
}

fn feet(gap: Int, support: Str, mood: Mood) -> Text {
  if gap > 0 { return "{mood.subject} hang {gap} mm above {support}" }
  if gap == 0 { return "{mood.subject} just reach {support}" }
  "{mood.subject} rest on {support}, which {mood.lifts} the knees {-gap} mm"
}

fn armrests(room: Int, seated: Seated) -> Text {
  if short_of_table(seated.chair) == room { return "The armrests end {room} mm before the table" }
  "The armrests are {signed(room, "below", "above")} the underside"
}

fn aim(topic: Topic, gauge: Gauge) -> Text {
  match (topic, gauge.least, gauge.most) {
    (:floor | :plates, some(least), _) =>
      "They should touch, and lift the knees by {-least} mm at most"
    (:reach, some(least), some(most)) => "Aim for {least} to {most} mm below"
    (:hips, some(least), some(most)) => "Aim for {least} to {most} mm wider"
    (:thighs, some(least), some(most)) => "Aim for {least} to {most} mm behind"
    (:elbows | :transfer, some(least), some(most)) => "Aim for {-least} mm below to {most} mm above"
    (:cushion_load, _, some(most)) => "The cushion is rated for {most} kg"
    (:frame_load, _, some(most)) => "The frame is rated for {most} kg"
    (:eating, _, some(most)) => "The limit is {most} mm above"
    (:threshold, _, some(most)) => "The limit is {most} mm"
    (:knees | :armrests | :table_legs | :toes | :doorway, some(least), _) =>
      clearance(gauge.amount, least)
    else => panic("{topic.name} has no aim with these limits")
  }
}

fn clearance(room: Int, chosen: Int) -> Text {
  if room >= chosen { return "Your clearance is {chosen} mm" }
  "That's {chosen - room} mm short of your {chosen} mm clearance"
}

table with_part(topic: Topic) -> Str {
  :feet_free     => "The footrests swing out of the way."
  :armrest_away  => "The armrest flips back, for moving across."
  :footrest_away => "Nothing is in the way of the feet."
  else           => "The chair has what's needed."
}

table without_part(topic: Topic) -> Str {
  :feet_free     => "A fixed footboard is in the way of pushing with the feet."
  :feet_carried  => "With no footrests, the feet could drag or catch as the chair rolls."
  :rims          => "Transit wheels have no push rims, so the hands can't drive them."
  :armrest_away  => "A fixed armrest is in the way of moving across."
  :footrest_away => "A fixed footboard is in the way of putting the feet down."
  else           => "The chair lacks what's needed."
}

// This is a remark, and not an unchecked point, since no measurement would settle it.
pub fn plates_remark(seated: Seated) -> Text? {
  if not seated.has_plates_aside() { return none }
  "The plates are taken as swung aside, to push with the feet, so their height isn't checked."
}

pub data Label { key status: Status, text: Text }

// What a scene is marked with. One that has a concern and a missing measurement gets both labels.
pub fn labels(group: Group, verdict: Verdict) -> List<Label> {
  claim result.any(it => it.status == :fine) == verdict.is_clear()
  claim result.any(it => it.status == :concern) == (verdict.concerns > 0)
  claim result.any(it => it.status == :unchecked) == (verdict.unchecked > 0)

  // People go by the words, so those are held to the verdict too.
  claim result.any(it => it.text == "Usable") == (group != :body and verdict.is_clear())
  claim result.any(it => it.text == "Fits") == (group == :body and verdict.is_clear())
  claim result.any(it => it.text == "Not usable") == (group != :body and verdict.concerns > 0)
  claim if verdict.unchecked > 0 { result.any(it => it.text == "{verdict.unchecked} unchecked") }

  is_chair = group == :body
  var found = List<Label>()
  if verdict.is_clear() {
    found.push(Label { status: :fine, text: if is_chair { "Fits" } else { "Usable" } })
  }

  if verdict.concerns > 0 {
    count = verdict.concerns.with_noun("concern", "concerns")
    found.push(Label { status: :concern, text: if is_chair { count } else { "Not usable" } })
  }

  if verdict.unchecked > 0 {
    found.push(Label { status: :unchecked, text: "{verdict.unchecked} unchecked" })
  }

  found
}

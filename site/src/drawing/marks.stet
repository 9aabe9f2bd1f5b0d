// The dimensions that are written on a picture. Each figure comes from the rules, and the sketch
// only says where it goes. So a missing measurement is never given a number.
import ../rules/chair { axle }
import ../rules/checks { Topic, short_of_table, table_edge }
import ../rules/measures { Group }
import ../rules/seated { Seated }
import ../rules/verdict { Finding, Status }
import ./furniture { bed_width }
import ./sketch { Point, Sketch, at, front_offset }

// A level carries a height or a point out to its label, and a span has a tick at each end.
pub type Line = level(Point, Point) | span(Point, Point)

pub data Mark { figure: Text, caption: Text, place: Point, line: Line?, status: Status? }

// Most labels go in a column to the left of the chair, or in a row under the floor line.
const column = -540
const row = -115

pub fn marks(group: Group, seated: Seated) -> List<Mark> {
  sketch = Sketch(seated)
  match group {
    :table => table_marks(seated, sketch)
    :door => door_marks(seated, sketch)
    :bed => bed_marks(seated, sketch)
    :body | :clearance => chair_marks(seated, sketch)
  }
}

fn chair_marks(seated: Seated, sketch: Sketch) -> List<Mark> {
  knee = sketch.knee_back + 130
  var found: List<Mark> = [
    level("seat", seated.seat_height(), at(0, sketch.seat), column),
    level("elbow", seated.elbow(), at(0, sketch.elbow), column),
    level("shoulder", seated.shoulder(), at(60, sketch.shoulder), column),
    length("knee height", seated.knee_top(), at(knee, sketch.knee_top + 110), none),
    feet(seated, sketch, knee),
    width(seated, sketch, front_offset),
  ]
  if Topic.reach.applies_to(seated) { found.push(reach(seated, sketch)) }
  found
}

fn table_marks(seated: Seated, sketch: Sketch) -> List<Mark> {
  (knee, underside) = (sketch.knee_back + 40, sketch.size(:underside))
  leg = table_edge + sketch.size(:free_depth)
  knees: Line = :span(at(knee, sketch.knee_top), at(knee, underside))
  toes: Line = :span(at(sketch.front, 60), at(leg, 60))
  over_table = at(knee + 160, sketch.table_top() + 230)
  var found: List<Mark> = [
    level("knees", seated.knee_top(), at(knee - 40, sketch.knee_top), column),
    level("underside", seated.amount(:underside), at(leg + 420, underside), min(leg + 640, 1570)),
    gauge(:knees, seated, ("over the knees", "too low for the knees"), over_table, knees),
    gauge(:toes, seated, ("toe room", "too shallow"), at(sketch.front + 250, row), toes),
    feet(seated, sketch, sketch.knee_back - 100),
  ]

  // Armrests that are out of the way would only crowd the picture.
  arms = armrest_gap(seated, sketch)
  captions = ("armrest room", "too low for the armrests")
  armrests = gauge(:armrests, seated, captions, at(over_table.x, over_table.y + 190), arms)
  if armrests.status == Status.concern { found.push(armrests) }
  found
}

// The check takes the gap before the table's edge or the one under it, whichever is larger.
fn armrest_gap(seated: Seated, sketch: Sketch) -> Line {
  top = sketch.chair.armrest_top()
  if short_of_table(sketch.chair) is some(gap) and Finding(:armrests, seated).amount() == gap {
    return :span(at(table_edge - gap, top), at(table_edge, top))
  }

  tip = table_edge + 25
  :span(at(tip, top), at(tip, sketch.size(:underside)))
}

fn door_marks(seated: Seated, sketch: Sketch) -> List<Mark> {
  clear = sketch.size(:opening)
  (jamb, side) = (clear - clear / 2, sketch.width / 2)
  (aside, top) = (min(max(jamb, side) + 420, 980), sketch.head_top() + 30)
  opening: Line = :span(at(jamb - clear, top), at(jamb, top))
  room: Line = :span(at(jamb - (clear - sketch.width).floor_div(2), 530), at(jamb, 530))
  [
    length("clear opening", seated.amount(:opening), at(-aside, top - 60), opening),
    width(seated, sketch, 0),
    gauge(:doorway, seated, ("on each side", "too tight each side"), at(aside, 530), room),
    gauge(:threshold, seated, ("threshold", "threshold"), at(aside, row), none),
  ]
}

fn bed_marks(seated: Seated, sketch: Sketch) -> List<Mark> {
  (side, top) = (sketch.bedside(), sketch.mattress())
  step: Line = :span(at(side, sketch.seat), at(side, top))
  mattress: Int? = if Finding(:transfer, seated).status() != :unchecked { top } else { none }
  [
    level("seat", seated.seat_height(), at(side, sketch.seat), column),
    level("mattress", mattress, at(side, top), side + bed_width + 230),
    gauge(:transfer, seated, ("step to the bed", "step up to the bed"), at(side + 450, row), step),
    Mark { ..feet(seated, sketch, 0), line: none },
  ]
}

pub fn length(caption: Str, amount: Int?, place: Point, line: Line?) -> Mark {
  known = amount
    else return Mark { figure: "Unchecked", caption, place, line: none, status: :unchecked }
  Mark { figure: "{known} mm", caption, place, line, status: none }
}

// A length that a check has judged. The second caption is for one that's below zero.
pub fn signed_length(
  captions: (Str, Str),
  amount: Int?,
  status: Status,
  place: Point,
  line: Line?,
) -> Mark {
  caption = if amount is some(known) and known < 0 { captions.1 } else { captions.0 }
  Mark { ..length(caption, amount?.abs(), place, line), status }
}

fn level(caption: Str, height: Int?, from: Point, label_x: Int) -> Mark {
  end = if label_x < from.x { label_x + 140 } else { label_x - 140 }
  length(caption, height, at(label_x, from.y), some(:level(from, at(end, from.y))))
}

fn width(seated: Seated, sketch: Sketch, middle: Int) -> Mark {
  left = middle - sketch.width / 2
  line: Line = :span(at(left, -30), at(left + sketch.width, -30))
  length("wide in use", seated.width(), at(middle, row), line)
}

// A check's amount.
fn gauge(topic: Topic, seated: Seated, captions: (Str, Str), place: Point, line: Line?) -> Mark {
  finding = Finding(topic, seated)
  signed_length(captions, finding.amount(), finding.status(), place, line)
}

// The feet are measured to what they stand on, unless they have to reach the floor and don't.
fn feet(seated: Seated, sketch: Sketch, label_x: Int) -> Mark {
  misses_floor =
    seated.mobility.uses_feet and Finding(:floor, seated).amount() is some(gap) and gap > 0
  (topic, support, caption) = if not seated.has_plates_down() {
    (Topic.floor, 0, "feet off the floor")
  } else if misses_floor {
    (Topic.floor, 0, "short without board")
  } else {
    (Topic.plates, seated.foot_support(), "feet off the plates")
  }

  mark = gauge(topic, seated, (caption, caption), at(label_x, row), none)
  amount = Finding(topic, seated).amount() else return Mark { ..mark, caption: "feet" }
  if amount <= 0 {
    return Mark { ..mark, figure: "Feet down", caption: "knees lifted {-amount} mm" }
  }

  ball = sketch.knee_back + 130
  Mark { ..mark, line: some(:span(at(ball, support), at(ball, support + amount))) }
}

fn reach(seated: Seated, sketch: Sketch) -> Mark {
  (x, palm) = (axle + 75, sketch.shoulder - sketch.size(:arm_length))
  line: Line = :span(at(x, sketch.chair.rim_top()), at(x, palm))
  gauge(:reach, seated, ("reach past the rim", "short of the rim"), at(axle - 60, row), line)
}

// Where things go in the picture from above, and what's written on it. The middle of the doorway is
// at the origin, and the corridor runs across the picture below it.
import math { pi }
import ../../rules/checks { Topic }
import ../../rules/seated { Seated }
import ../../rules/turn { End, Turn, swing }
import ../../rules/verdict { Finding }
import ../marks { Line, Mark, length, signed_length }
import ../sketch { Point, Sketch, at, toward }

pub const wall_thickness = 110

// The picture is a square this many lines of text high. So its labels are the same size on the
// screen, however wide the corridor is.
const lines_high = 22

// There's a row of labels above the corridor, and another below it.
const lines_in_row = 3

pub type Layout {
  seated: Seated,
  turn: Turn,
  pub readonly finding: Finding,
  pub readonly sketch: Sketch,
  pub readonly pivot: Point,
  pub readonly needed: Int,
  pub readonly text_size: Int,
  top: Int,
  bottom: Int,
}

// It shows the turn that needs the wider corridor.
pub fn Layout.new(seated: Seated) -> Layout {
  sketch = Sketch(seated)
  (turn, topic) = if sketch.corridor_needed(:outward) > sketch.corridor_needed(:inward) {
    (Turn.outward, Topic.turning_out)
  } else {
    (Turn.inward, Topic.turning_in)
  }

  finding = Finding(topic, seated)
  (pivot, needed) = (at(0, -sketch.tucked_swing(turn.at_doorway)), sketch.corridor_needed(turn))

  top = max(wall_thickness, pivot.y + sketch.swing(turn.at_doorway))
  bottom = -max(sketch.size(:corridor), needed)
  across = max(2 * max(sketch.swing(:front), sketch.swing(:back)), sketch.size(:opening))
  text_size =
    max((top - bottom).ceil_div(lines_high - 2 * lines_in_row), across.ceil_div(lines_high - 3))
  Layout { seated, turn, finding, sketch, pivot, needed, text_size, top, bottom }
}

fn Layout.side(self) -> Int { @text_size * lines_high }

pub fn Layout.view_box(self) -> Text {
  "{-@side() / 2} {-(@top + @bottom + @side()) / 2} {@side()} {@side()}"
}

// The angle between the chair's middle line and an end's corners, as seen from the axle.
fn Layout.spread(self, end: End) -> F64 {
  (F64(@sketch.width) / 2.0).atan2(F64(@sketch.reach(end)))
}

const quarter = pi / 2.0

// In degrees. The chair is drawn partway round, where a corner comes nearest to the far wall.
pub fn Layout.heading(self) -> Int {
  toward_door = quarter - @spread(@turn.at_far_wall)
  (toward_door / quarter * 90.0).round().to_int_clamped() + if @turn == :inward { 0 } else { 180 }
}

// The arc that an end's two corners sweep between them, counterclockwise.
pub data Arc { radius: Int, from: Point, middle: Point, to: Point }

pub fn Layout.arc(self, end: End) -> Arc {
  radius = @sketch.swing(end)
  start = if end == @turn.at_doorway { 0.0 } else { 2.0 * quarter }
  Arc {
    radius,
    from: toward(@pivot, start - @spread(end), F64(radius)),
    middle: toward(@pivot, start + quarter / 2.0, F64(radius)),
    to: toward(@pivot, start + quarter + @spread(end), F64(radius)),
  }
}

// As in marks.stet, each figure comes from the rules, and the sketch only says where it goes.
pub fn Layout.marks(self) -> List<Mark> {
  (column, edge) = (@side() / 3, @side() / 2 - @text_size * 3 / 4)
  (above, below) = (@top + @text_size * 3 / 2, @bottom - @text_size * 7 / 4)
  (opening, far_wall) = (@sketch.size(:opening), -@sketch.size(:corridor))
  (jamb, sill) = (-opening / 2, wall_thickness - 20)
  corridor: Line = :span(at(-edge, 0), at(-edge, far_wall))
  doorway: Line = :span(at(jamb, sill), at(jamb + opening, sill))
  wanted: Line = :span(at(edge, 0), at(edge, -@needed))
  left_over: Line = :span(at(0, -@needed), at(0, far_wall))

  (near, far) = (@turn.at_doorway, @turn.at_far_wall)
  [
    length("corridor", @seated.amount(:corridor), at(-column, above), corridor),
    length("clear opening", @seated.amount(:opening), at(0, above), doorway),
    length("corridor needed", @finding.gauge()?.least, at(column, above), wanted),
    @swing_mark(far, @arc(far).middle, at(-column, below)),
    signed_length(("to spare", "short"), @spare(), @finding.status(), at(0, below), left_over),
    @swing_mark(near, @arc(near).from, at(column, below)),
  ]
}

// This is negative for a shortfall, and none if the turn is unchecked.
pub fn Layout.spare(self) -> Int? { @finding.gauge()?.spare() }

fn Layout.swing_mark(self, end: End, on_arc: Point, place: Point) -> Mark {
  leader: Line = :level(on_arc, at(place.x, place.y + @text_size))
  length("{end.name} swing", swing(end, @seated), place, leader)
}

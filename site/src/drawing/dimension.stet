// One mark on a picture. Text can't be drawn in the flipped group that the shapes are in, so each
// y is negated here.
import ../rules/verdict { Status }
import ./marks { Mark }
import ./sketch { Point }

pub view Dimension(mark: Mark) {
  <g class="mark" data-status={mark.status?.name}>
    match mark.line {
      some(:level(from, to)) => <path class="level" d="M {from.x} {-from.y} L {to.x} {-to.y}"/>
      some(:span(from, to)) => {
        // A gap of a few millimeters is hard to see, so one that's a concern is circled.
        if mark.status == Status.concern {
          <circle class="ring" cx={(from.x + to.x) / 2} cy={-(from.y + to.y) / 2} r="72"/>
        }
        <path class="halo" d={with_ticks(from, to)}/>
        <path class="span" d={with_ticks(from, to)}/>
      }
      none => {}
    }
    <text transform="translate({mark.place.x} {-mark.place.y})">
      <tspan class="figure" x="0">"{mark.figure} "</tspan>
      <tspan class="caption" x="0" dy="1.15em">{mark.caption}</tspan>
    </text>
  </g>
}

fn with_ticks(from: Point, to: Point) -> Text {
  tick = if from.x == to.x { "m -24 0 h 48" } else { "m 0 -20 v 40" }
  (start, end) = ("{from.x} {-from.y}", "{to.x} {-to.y}")
  "M {start} L {end} {tick} M {start} {tick}"
}

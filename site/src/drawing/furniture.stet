// The home's furniture. The shaded strips are the clearance, which has to stay empty.
import ../rules/checks { table_edge }
import ./sketch { Sketch }

// From the side, with whatever ends the free depth drawn as a leg.
pub view Table(sketch: Sketch) {
  underside = sketch.size(:underside)
  top = sketch.table_top()
  leg = table_edge + sketch.size(:free_depth)
  length = sketch.size(:free_depth) + 420
  clearance = sketch.size(:table_clearance)
  board = min(28, top - underside)

  <rect
    class="clearance"
    x={table_edge}
    y={underside - clearance}
    width={leg - table_edge}
    height={clearance}
  />
  <rect
    class="clearance"
    x={leg - clearance}
    y="0"
    width={clearance}
    height={underside - clearance}
  />
  <path class="wood dark" d="M {leg} {underside} V 0 h 330 v 34 q -220 10 -240 90 V {underside} Z"/>
  <rect class="wood apron" x={table_edge} y={underside} width={length} height={top - underside}/>
  <rect class="wood dark" x={table_edge} y={top - board} width={length} height={board} rx="6"/>
  <g transform="translate({table_edge + length - 330} {top})">
    <path
      class="china"
      d="M -70 0 h 140 l 14 14 h -168 Z M -30 14 q -22 20 -22 76 h 104 q 0 -56 -22 -76 Z"
    />
    <path class="stem" d="M 210 130 q -4 90 -44 130 M 210 130 q 0 110 36 170"/>
    <circle class="petal" cx="164" cy="264" r="30"/>
    <circle class="petal" cx="248" cy="304" r="34"/>
    <path class="china" d="M 175 0 q -30 70 14 120 v 30 h 42 v -30 q 44 -50 14 -120 Z"/>
  </g>
}

// From the front, centered on x = 0.
pub view Door(sketch: Sketch) {
  opening = sketch.size(:opening)
  (left, right) = (-opening / 2, opening - opening / 2)
  clearance = sketch.size(:door_clearance)

  <path class="partition" d="M {left} 0 V 4000 H -9000 V 0 Z M {right} 0 V 4000 H 9000 V 0 Z"/>
  <path class="skirting" d="M {left} 0 V 110 H -9000 V 0 Z M {right} 0 V 110 H 9000 V 0 Z"/>
  <rect class="wood jamb" x={left - 80} y="0" width="80" height="4000"/>
  <rect class="wood jamb" x={right} y="0" width="80" height="4000"/>
  <rect class="clearance" x={left} y="0" width={clearance} height="4000"/>
  <rect class="clearance" x={right - clearance} y="0" width={clearance} height="4000"/>
  <rect class="wood dark" x={left} y="0" width={opening} height={sketch.size(:threshold)}/>
}

pub const bed_width = 900

// From its foot, beside the chair, and set as near to the seat's height as it goes.
pub view Bed(sketch: Sketch) {
  top = sketch.mattress()
  base = max(top - 190, 40)

  <g transform="translate({sketch.bedside()} 0)">
    <rect class="wood" x="0" y={base} width={bed_width} height={top - base + 400} rx="60"/>
    <rect class="wood dark" x="60" y={top} width={bed_width - 120} height="340" rx="30"/>
    <rect class="linen" x="190" y={top - 30} width={bed_width - 380} height="170" rx="70"/>
    <path class="fork" d="M 130 70 L {bed_width - 130} {base} M 130 {base} L {bed_width - 130} 70"/>
    <path class="fork" d="M 90 70 H {bed_width - 90}"/>
    <circle class="plate" cx="100" cy="36" r="36"/>
    <circle class="plate" cx={bed_width - 100} cy="36" r="36"/>
    <rect class="blanket" x="0" y={base} width={bed_width} height={top - base} rx="36"/>
    <rect class="wood" x="-6" y={base - 10} width={bed_width + 12} height="50" rx="12"/>
  </g>
}

// The sitter and the chair from the front, centered on x = 0. Both are symmetrical, so each half is
// drawn once and mirrored.
import ./breadth { armrest_width, hand_radius }
import ./sketch { Point, Sketch }

pub view FrontView(sketch: Sketch, hand: Point) {
  half = sketch.chair.seat_width / 2
  frame = sketch.chair.frame_height
  back_height = sketch.seat - frame + sketch.size(:shoulder_height) * 3 / 4

  <g class="front-view">
    <rect class="padding" x={-half} y={frame} width={2 * half} height={back_height} rx="20"/>
    <Mirrored><FrameHalf sketch={sketch}/></Mirrored>
    <g class="sitter">
      <Head sketch={sketch}/>
      <Torso sketch={sketch}/>
    </g>
    <rect
      class="cushion"
      x={-half}
      y={frame}
      width={2 * half}
      height={sketch.seat - frame}
      rx="14"
    />
    <g class="sitter">
      <Mirrored>
        <Arm sketch={sketch} hand={hand}/>
        <Leg sketch={sketch}/>
      </Mirrored>
    </g>
  </g>
}

view Mirrored(children: view()) {
  <g>children()</g>
  <g transform="scale(-1 1)">children()</g>
}

view FrameHalf(sketch: Sketch) {
  chair = sketch.chair
  (side, tire, rim) = (breadth.frame(chair), breadth.tire(chair), breadth.rim(chair))
  rail = chair.frame_height - 12

  // A cambered wheel leans in at the top.
  lean = if chair.wheels == :cambered { 35 } else { 0 }

  <path class="fork" d="M {side} 190 L {-side} {rail}"/>
  <path class="tube" d="M 0 {rail} H {side} M {side} 150 V {chair.armrest_top() - 30}"/>
  <path class="fork" d="M {side} {chair.wheels.diameter / 2} H {tire - lean / 2}"/>
  <path class="tire edge" d="M {side} 16 V 116"/>
  <path class="tire edge" d="M {tire} 16 L {tire - lean} {chair.wheels.diameter - 16}"/>
  if chair.wheels.has_rims {
    <path class="rim" d="M {rim} 42 L {rim - lean} {chair.rim_top() - 7}"/>
  }
  <rect
    class="padding"
    x={breadth.armrest(chair)}
    y={chair.armrest_top() - 30}
    width={armrest_width}
    height="30"
    rx="13"
  />
  if sketch.has_plates_down {
    inside = breadth.plate(chair)
    <rect
      class="plate"
      x={inside}
      y={chair.plate_height - 16}
      width={side - inside}
      height="16"
      rx="7"
    />
  }
}

view Torso(sketch: Sketch) {
  (hip, top, seat) = (sketch.size(:hip_width) / 2, sketch.shoulder, sketch.seat)
  chest = shoulder_x(sketch)
  lap = sketch.size(:thigh_thickness)

  <path
    class="cardigan"
    d="M {14 - hip} {seat + 40} L {-chest} {top - 50} Q {-chest} {top - 6} -50 {top + 8} h 100 Q {chest} {top - 6} {chest} {top - 50} L {hip - 14} {seat + 40} Z"
  />
  <path class="skin" d="M -42 {top + 10} L 0 {top - 70} L 42 {top + 10} Z"/>
  <path class="placket" d="M 0 {top - 110} V {seat + lap}"/>
  <rect class="trousers far" x={-hip} y={seat} width={2 * hip} height={lap - 10} rx="44"/>
}

fn shoulder_x(sketch: Sketch) -> Int {
  min(sketch.size(:elbow_width) / 2 - 60, sketch.size(:hip_width) / 2 - 20)
}

view Head(sketch: Sketch) {
  <g transform="translate(0 {sketch.head_top() - 116})">
    <ellipse class="hair" cy="18" rx="100" ry="100"/>
    <path class="limb neck" d="M 0 -70 V -160"/>
    <ellipse class="skin" cy="-6" rx="78" ry="100"/>
    <path class="hair" d="M -84 20 Q -74 112 0 112 T 84 20 Q 50 40 24 70 Q -30 56 -84 20 Z"/>
    <path class="face" d="M -24 -54 q 24 -18 48 0 M -10 4 h 20"/>
    <Mirrored>
      <circle class="face" cx="34" cy="2" r="23"/>
      <circle class="eye" cx="34" cy="2" r="6"/>
    </Mirrored>
  </g>
}

view Arm(sketch: Sketch, hand: Point) {
  arm = sketch.arm_to(hand)
  elbow_x = breadth.elbow(sketch)
  is_at_wheel = hand != sketch.resting_hand()
  hand_x = if is_at_wheel { breadth.hand_on_rim(sketch.chair) } else { breadth.hand_in_lap(sketch) }

  cuff = "{(elbow_x + 2 * hand_x) / 3} {(arm.elbow.y + 2 * arm.hand.y) / 3}"

  <path class="limb wrist" d="M {elbow_x} {arm.elbow.y} L {hand_x} {arm.hand.y}"/>
  <path
    class="limb sleeve"
    d="M {shoulder_x(sketch) - 10} {arm.shoulder.y} L {elbow_x} {arm.elbow.y} L {cuff}"
  />
  <circle class="skin" cx={hand_x} cy={arm.hand.y} r={hand_radius}/>
}

view Leg(sketch: Sketch) {
  middle = sketch.size(:hip_width) / 4
  (top, sole) = (sketch.knee_top, sketch.sole)

  <rect class="skin" x={middle - 30} y={sole + 50} width="60" height="70"/>
  <path
    class="trousers"
    d="M {middle - 50} {sole + 100} L {middle - 70} {top - 70} a 70 70 0 0 0 140 0 L {middle + 50} {sole + 100} Z"
  />
  <path class="shoe" d="M {middle - 54} {sole} v 26 a 54 54 0 0 0 108 0 v -26 Z"/>
}

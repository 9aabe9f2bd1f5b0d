// The sitter and the chair from the side, facing right, with the backrest at x = 0.
import ../rules/chair { Chair, axle, plate_reach, rim_inset }
import ./breadth { hand_radius }
import ./sketch { Arm, Point, Sketch }

pub view SideView(sketch: Sketch, hand: Point) {
  <g class="side-view">
    <Frame sketch={sketch}/>
    <rect
      class="cushion"
      x="0"
      y={sketch.chair.frame_height}
      width={sketch.chair.seat_depth}
      height={sketch.seat - sketch.chair.frame_height}
      rx="14"
    />
    <g class="sitter">
      <Leg sketch={sketch}/>
      <Head sketch={sketch}/>
      <Torso sketch={sketch}/>
    </g>
    <Armrest chair={sketch.chair}/>
    <Wheel chair={sketch.chair}/>
    <g class="sitter"><NearArm arm={sketch.arm_to(hand)}/></g>
  </g>
}

view Frame(sketch: Sketch) {
  chair = sketch.chair
  back_top = sketch.seat + sketch.size(:shoulder_height) * 3 / 4
  rail = chair.frame_height - 12
  post = chair.seat_depth - 30
  low = min(chair.wheels.diameter / 2, 210)

  <path class="tube" d="M -22 {low} V {back_top + 20} q 0 45 -45 45 h -60"/>
  <path class="grip" d="M -95 {back_top + 65} h -75"/>
  <rect class="padding" x="-34" y={rail + 70} width="34" height={back_top - rail - 70} rx="15"/>
  <path class="tube" d="M -22 {rail} H {post} V 170 M -22 {low} H 160 L {post} 190"/>
  <path class="tube" d="M {axle} {rail} V {low}"/>
  <circle class="tire small" cx={post - 30} cy="68" r="56"/>
  <path class="fork" d="M {post} 170 L {post - 30} 68"/>
  if sketch.has_plates_down {
    heel = chair.seat_depth + 20
    <path class="tube" d="M {post} {rail} q 50 0 56 -50 L {heel + 30} {chair.plate_height}"/>
    <rect
      class="plate"
      x={heel}
      y={chair.plate_height - 16}
      width={plate_reach - 20}
      height="16"
      rx="7"
    />
  }
}

view Armrest(chair: Chair) {
  top = chair.armrest_top()
  length = chair.armrests.length

  <path class="tube" d="M -22 {top - 34} H {length - 70} q 40 0 40 -40 V {chair.frame_height}"/>
  <rect class="padding armrest" x="0" y={top - 30} width={length} height="30" rx="15"/>
}

view Wheel(chair: Chair) {
  radius = chair.wheels.diameter / 2

  <g transform="translate({axle} {radius})">
    for angle in 0..180 by 15 {
      <path class="spoke" d="M {20 - radius} 0 H {radius - 20}" transform="rotate({angle})"/>
    }
    <circle class="tire" r={radius - 11}/>
    if chair.wheels.has_rims { <circle class="rim" r={radius - rim_inset - 6}/> }
    <circle class="hub" r="24"/>
  </g>
}

view Leg(sketch: Sketch) {
  thickness = sketch.size(:thigh_thickness)
  half = thickness / 2
  (back, sole, length) = (sketch.knee_back, sketch.sole, sketch.size(:shoe_length))
  knee = sketch.knee_top - half

  <rect class="skin" x={back + 22} y={sole + 50} width="62" height="70"/>
  <path
    class="limb trousers thigh"
    stroke-width={thickness}
    d="M {sketch.slide() + half} {sketch.seat + half} L {back + 120 - half} {knee}"
  />
  <path class="trousers" d="M {back - 6} {knee} h 126 L {back + 104} {sole + 100} h -96 Z"/>
  <path
    class="shoe"
    d="M {back} {sole} h {length} q 4 44 -50 54 L {back + 96} {sole + 88} q -44 -20 -84 -4 q -18 -40 -12 -84 Z"
  />
}

view Torso(sketch: Sketch) {
  (back, lap, top) = (sketch.slide(), sketch.seat + 70, sketch.shoulder)
  belly = back + sketch.size(:hip_width) * 3 / 5
  waist = (lap + top) / 2

  <path
    class="cardigan"
    d="M {back - 2} {lap} C {back - 8} {waist} -14 {top - 40} 62 {top + 4} L 142 {top - 4} C 250 {top - 110} {belly + 6} {waist} {belly + 14} {lap + 56} Q {belly - 90} {lap - 14} {back - 2} {lap} Z"
  />
}

view Head(sketch: Sketch) {
  <g transform="translate(124 {sketch.head_top() - 116})">
    <path class="limb neck" d="M -14 -70 L -24 -160"/>
    <ellipse class="skin" rx="90" ry="106"/>
    <path class="skin" d="M 82 14 l 30 -46 l -34 -12 Z"/>
    <path
      class="hair"
      d="M 76 62 C 60 136 -96 146 -102 16 Q -104 -44 -62 -66 Q -44 -6 -14 14 Q 14 66 76 62 Z"
    />
    <circle class="ear" cx="-18" cy="-14" r="19"/>
    <path class="face" d="M 44 -54 q 14 -10 30 -6 M 36 12 H -10"/>
    <circle class="face" cx="60" cy="8" r="23"/>
    <circle class="eye" cx="62" cy="8" r="6"/>
  </g>
}

view NearArm(arm: Arm) {
  (elbow, hand) = (arm.elbow, arm.hand)
  cuff = "{(elbow.x + 2 * hand.x) / 3} {(elbow.y + 2 * hand.y) / 3}"

  <path class="limb wrist" d="M {elbow.x} {elbow.y} L {hand.x} {hand.y}"/>
  <circle class="skin hand" cx={hand.x} cy={hand.y} r={hand_radius}/>
  <path class="limb sleeve" d="M {arm.shoulder.x} {arm.shoulder.y} L {elbow.x} {elbow.y} L {cuff}"/>
}

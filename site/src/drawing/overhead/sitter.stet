// The sitter and the chair from above, facing right. The origin is the middle of the rear axle.
import ../../rules/chair { axle, handle_reach, plate_reach, rim_inset }
import ../breadth { armrest_width, hand_radius }
import ../sketch { Sketch, at }

pub view OverheadSitter(sketch: Sketch, has_helper: Bool) {
  chair = sketch.chair
  half = chair.seat_width / 2

  <g class="top-view">
    // As in the view from the side, these parts are placed from the backrest.
    <g transform="translate({-axle} 0)">
      <rect class="cushion" x="0" y={-half} width={chair.seat_depth} height={2 * half} rx="14"/>
      <rect class="padding" x="-34" y={-half} width="34" height={2 * half} rx="15"/>
      <BothSides><FrameSide sketch={sketch}/></BothSides>
      <g class="sitter">
        <BothSides><Leg sketch={sketch}/></BothSides>
        <BothSides><Arm sketch={sketch}/></BothSides>
        <ellipse class="cardigan" cx="115" rx="115" ry={sketch.size(:elbow_width) / 2 - 40}/>
        <Head x={124}/>
      </g>
    </g>
    if has_helper {
      <Helper back={-sketch.reach(:back)} grip={breadth.frame(chair)}/>
    }
  </g>
}

view BothSides(children: view()) {
  <g>children()</g>
  <g transform="scale(1 -1)">children()</g>
}

view FrameSide(sketch: Sketch) {
  chair = sketch.chair
  (side, tire, rim) = (breadth.frame(chair), breadth.tire(chair), breadth.rim(chair))
  radius = chair.wheels.diameter / 2

  <path class="fork" d="M {axle} {side} V {tire}"/>
  <path class="tire edge" d="M {axle + 16 - radius} {tire} h {2 * (radius - 16)}"/>
  if chair.wheels.has_rims {
    <path class="rim" d="M {axle + rim_inset - radius} {rim} h {2 * (radius - rim_inset)}"/>
  }
  <path class="tube" d="M -100 {side} H {chair.seat_depth - 30}"/>
  <path class="grip" d="M -85 {side} H {axle + 17 - handle_reach}"/>
  if sketch.has_plates_down {
    inside = breadth.plate(chair)
    <path class="tube" d="M {chair.seat_depth - 30} {side} h 80"/>
    <rect
      class="plate"
      x={chair.seat_depth + 20}
      y={inside}
      width={plate_reach - 20}
      height={side - inside}
      rx="7"
    />
  }
  <rect
    class="padding"
    x="0"
    y={breadth.armrest(chair)}
    width={chair.armrests.length}
    height={armrest_width}
    rx="20"
  />
}

view Leg(sketch: Sketch) {
  (hip, knee) = (sketch.size(:hip_width) / 2, sketch.knee_back)

  <rect
    class="shoe"
    x={knee}
    y={hip / 2 - 48}
    width={sketch.size(:shoe_length)}
    height="96"
    rx="46"
  />
  <path
    class="trousers"
    d="M {sketch.slide()} 0 V {hip} h 200 L {knee + 50} {hip / 2 + 70} a 70 70 0 0 0 0 -140 L {knee - 180} 0 Z"
  />
}

view Arm(sketch: Sketch) {
  elbow = breadth.elbow(sketch)
  hand = if sketch.is_pushing {
    at(axle + 150, breadth.hand_on_rim(sketch.chair))
  } else {
    at(sketch.resting_hand().x, breadth.hand_in_lap(sketch))
  }

  <path class="limb wrist" d="M 100 {elbow} L {hand.x} {hand.y}"/>
  <path class="limb sleeve" d="M 100 {elbow} L {(100 + hand.x) / 2} {(elbow + hand.y) / 2}"/>
  <circle class="skin" cx={hand.x} cy={hand.y} r={hand_radius}/>
}

view Head(x: Int) {
  <path class="skin" d="M {x + 80} -26 l 40 26 l -40 26 Z"/>
  <ellipse class="hair" cx={x} rx="96" ry="82"/>
}

view Helper(back: Int, grip: Int) {
  hand = 40 - handle_reach

  <g class="helper">
    <BothSides>
      <path class="limb sleeve" d="M {back + 100} 180 L {hand - 70} {grip}"/>
      <circle class="skin" cx={hand} cy={grip} r={hand_radius}/>
    </BothSides>
    <ellipse class="cardigan" cx={back + 105} rx="105" ry="210"/>
    <Head x={back + 120}/>
  </g>
}

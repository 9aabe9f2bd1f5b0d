// One scene, drawn to scale. A unit of the picture is a millimeter.
import ../rules/checks { table_edge }
import ../rules/fitting { Scene }
import ../rules/measures { Group, Measure }
import ./dimension { Dimension }
import ./front { FrontView }
import ./furniture { Bed, Door, Table }
import ./gray { is_guessed }
import ./guide { hand_for }
import ./marks { Mark }
import ./side { SideView }
import ./sketch { Point, Sketch, at, front_offset }

// The strip under the floor line, which has room for two lines of a label.
const floor_depth = 210

// `measuring` is the length on the body to pose for, if there is one.
pub view Picture(scene: Scene, marks: [Mark] = [], measuring: Measure? = none) {
  live sketch = Sketch(scene.seated)
  live hand = if measuring is some(measure) {
    hand_for(measure, @sketch)
  } else {
    @sketch.hand_target()
  }

  <svg
    class="picture"
    class.measuring={measuring is not none}
    class.guessed-body={is_guessed(:at_eye_level(:body), scene.seated)}
    class.guessed-furniture={is_guessed(:at_eye_level(scene.group), scene.seated)}
    viewBox={view_box(scene.group, @sketch)}
    role="img"
    aria-label="Scale drawing: {scene.title}"
  >
    <g transform="scale(1 -1)">
      <rect class="floor" x="-9000" y="-2000" width="18000" height="2000"/>
      <Shapes group={scene.group} sketch={@sketch} hand={@hand}/>
    </g>
    for i, mark in marks key i { <Dimension mark={mark}/> }
  </svg>
}

view Shapes(group: Group, sketch: Sketch, hand: Point) {
  match group {
    :table => {
      <SideView sketch={sketch} hand={at(table_edge + 70, sketch.table_top() + 34)}/>
      <g class="furniture"><Table sketch={sketch}/></g>
    }
    :door => {
      <g class="furniture"><Door sketch={sketch}/></g>
      <FrontView sketch={sketch} hand={hand}/>
    }
    :bed => {
      <g class="furniture"><Bed sketch={sketch}/></g>
      <FrontView sketch={sketch} hand={hand}/>
    }
    :body | :clearance => {
      <SideView sketch={sketch} hand={hand}/>
      <g transform="translate({front_offset} 0)"><FrontView sketch={sketch} hand={hand}/></g>
    }
  }
}

// The frame only grows for someone tall, so that changing a part moves the sitter and not the room.
fn view_box(group: Group, sketch: Sketch) -> Text {
  top = max(1380, sketch.head_top() + 60)
  height = top + floor_depth
  width = height * 8 / 5
  middle = if group == :door { 0 } else { 500 }
  "{middle - width / 2} {-top} {width} {height}"
}

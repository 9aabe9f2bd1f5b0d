// One scene, drawn to scale. A unit of the picture is a millimeter.
import ../rules/fitting { Scene }
import ../rules/measures { Group }
import ./front { FrontView }
import ./side { SideView }
import ./sketch { Sketch }

// In the chair's own scene, the view from the front stands this far to the right.
pub const front_offset = 1330

// The strip under the floor line, which has room for two lines of a label.
const floor_depth = 210

pub view Picture(scene: Scene) {
  live sketch = Sketch(scene.seated)
  live is_guessed = Group.body.measures().any(it => not scene.seated.readings.has(it))

  <svg
    class="picture"
    class.guessed={@is_guessed}
    viewBox={view_box(@sketch)}
    role="img"
    aria-label={scene.title}
  >
    <g transform="scale(1 -1)">
      <rect class="floor" x="-9000" y="-2000" width="18000" height="2000"/>
      <SideView sketch={@sketch} hand={@sketch.hand_target()}/>
      <g transform="translate({front_offset} 0)"><FrontView sketch={@sketch}/></g>
    </g>
  </svg>
}

// The frame only grows for someone tall, so that changing a part moves the sitter and not the room.
fn view_box(sketch: Sketch) -> Text {
  top = max(1400, sketch.head_top() + 40)
  height = top + floor_depth
  width = height * 3 / 2
  "{540 - width / 2} {-top} {width} {height}"
}

// A door with a turn, drawn to scale from above. A unit of the picture is a millimeter. This draws
// the walls and the swings, sitter.stet draws who is turning, and layout.stet says where they go.
import ../../rules/fitting { Scene }
import ../../rules/turn { End }
import ../dimension { Dimension }
import ../gray { is_guessed }
import ./layout { Layout, wall_thickness }
import ./sitter { OverheadSitter }

// The floor and the walls run on this far, which is past the edge of any frame.
const beyond = 20_000

pub view OverheadPicture(scene: Scene) {
  live layout = Layout(scene.seated)
  live seated = scene.seated

  <figure class="overhead">
    <figcaption>"{@layout.finding.topic.label}, from above"</figcaption>
    <svg
      class="picture plan"
      class.guessed-body={is_guessed(:sitter_from_above, @seated)}
      viewBox={@layout.view_box()}
      role="img"
      aria-label="Scale drawing from above: {scene.title}"
    >
      <g transform="scale(1 -1)">
        <g class="walls" class.guessed={is_guessed(:walls, @seated)}>
          <Walls corridor={@layout.sketch.size(:corridor)} opening={@layout.sketch.size(:opening)}/>
        </g>
        for end in End.all {
          <Swing layout={@layout} end={end} is_gray={is_guessed(:swing(end), @seated)}/>
        }
        if @layout.spare() is some(spare) { <Needed width={@layout.needed} spare={spare}/> }
        <g class="turning" transform="translate(0 {@layout.pivot.y}) rotate({@layout.heading()})">
          <OverheadSitter sketch={@layout.sketch} has_helper={@seated.mobility == :pushed}/>
        </g>
      </g>
      <g font-size={@layout.text_size}>
        for i, mark in @layout.marks() key i { <Dimension mark={mark}/> }
      </g>
    </svg>
  </figure>
}

view Walls(corridor: Int, opening: Int) {
  (left, right) = (-opening / 2, opening - opening / 2)

  <rect class="floor" x={-beyond} y={-corridor} width={2 * beyond} height={corridor}/>
  <path class="partition" d="M {-beyond} {-corridor} H {beyond} V {-beyond} H {-beyond} Z"/>
  <path
    class="partition"
    d="M {left} 0 V {wall_thickness} H {-beyond} V 0 Z M {right} 0 V {wall_thickness} H {beyond} V 0 Z"
  />
  <rect class="wood jamb" x={left - 80} y="0" width="80" height={wall_thickness}/>
  <rect class="wood jamb" x={right} y="0" width="80" height={wall_thickness}/>
}

view Swing(layout: Layout, end: End, is_gray: Bool) {
  arc = layout.arc(end)
  curve = "A {arc.radius} {arc.radius} 0 0 1"

  <path
    class="swing swing-{end.name}"
    class.guessed={is_gray}
    d="M 0 {layout.pivot.y} L {arc.from.x} {arc.from.y} {curve} {arc.middle.x} {arc.middle.y} {curve} {arc.to.x} {arc.to.y} Z"
  />
}

// Where the far wall would have to be, and any of it that's in the way.
view Needed(width: Int, spare: Int) {
  <g data-status={if spare < 0 { "concern" } else { "fine" }}>
    if spare < 0 {
      <rect class="shortfall" x={-beyond} y={-width} width={2 * beyond} height={-spare}/>
    }
    <path class="needed" d="M {-beyond} {-width} H {beyond}"/>
  </g>
}

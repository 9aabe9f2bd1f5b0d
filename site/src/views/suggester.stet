// Offers a better chair, and shows what would change before anything does.
import icons { Icon }
import widgets/dialog
import ../rules/chair { Chair }
import ../rules/choices { changes, choices }
import ../rules/effect { foresee }
import ../rules/fitting { Scene }
import ../rules/report { no_concerns }
import ../rules/suggestion { suggest }
import ../rules/wording { labels }
import ../session
import ./open_points { OpenPoints }
import ./status { Pills }

pub view Suggester() {
  var is_open = false

  <button class="suggest" disabled={session.total.concerns == 0} on.click={@is_open = true}>
    <Icon name={icons.sparkles}/>
    if session.total.concerns == 0 {
      "No concerns in what's been checked"
    } else {
      "Suggest a fit with this cushion"
    }
  </button>
  if @is_open {
    <dialog.Dialog class="suggestion" aria-label="Suggestion" on.close={@is_open = false}>
      <Suggestion on.close={@is_open = false}/>
    </dialog.Dialog>
  }
}

view Suggestion(on.close) {
  live chair = suggest(session.seated, session.scenes)

  fn accept() {
    session.set_chair(@chair)
    on.close()
  }

  if @chair == session.current.chair {
    <h2>"No better chair was found"</h2>
    <p>
      "You could try another cushion, or other furniture. The concerns that are left are on the supplier's list."
    </p>
    <footer><button on.click={on.close()}>"Close"</button></footer>
  } else {
    // With the focus on a button, a long dialog would open scrolled past what the chair costs.
    <h2 tabindex="-1" autofocus>"The same cushion, with these changes"</h2>
    <Comparison from={session.current.chair} to={@chair}/>
    foreseen = session.scenes.flat_map(scene => foresee(@chair, scene))
    <OpenPoints
      heading="Concerns that it would have"
      status={:concern}
      points={foreseen.map(it => copy it.point)}
      are_new={foreseen.map(it => it.is_new)}
      if_none={no_concerns}
    />
    <footer>
      <button on.click={on.close()}>"Leave it as it is"</button>
      <button class="primary" on.click={accept()}>"Use this chair"</button>
    </footer>
  }
}

view Comparison(from: Chair, to: Chair) {
  <ul class="pairs changes">
    for i, change in changes(from, to) key i {
      <li>
        "{change.part().label} "
        <span>
          if choices(from).first_where(it => it.part() == change.part()) is some(before) {
            "{before.label()} → "
          }
          <b>{change.label()}</b>
        </span>
      </li>
    }
  </ul>
  <h3>"How it would fit"</h3>
  <ul class="pairs outcome">
    for scene in session.scenes { <Outcome now={scene} then={scene.in_chair(to)}/> }
  </ul>
}

view Outcome(now: Scene, then: Scene) {
  <li>
    "{now.title} "
    <span class="relabeled">
      if labels(now.group, now.verdict()) != labels(then.group, then.verdict()) {
        <Pills scene={now}/>
        " → "
      }
      <Pills scene={then}/>
    </span>
  </li>
}

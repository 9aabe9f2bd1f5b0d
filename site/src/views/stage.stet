// Every scene in small, and the chosen one in full with its checks.
import extra/zoomable { Zoomable }
import widgets/tabs
import ../drawing/gray { is_guessed }
import ../drawing/guide { guide }
import ../drawing/marks { marks }
import ../drawing/overhead/picture as overhead { OverheadPicture }
import ../drawing/picture { Picture }
import ../rules/fitting { Scene }
import ../rules/measures { Group }
import ../rules/verdict { Status }
import ../rules/wording { describe, turn_remark }
import ../session
import ./status { Pill, Pills, StatusIcon }

// This many fit side by side in a window that's 1280 px wide.
const scenes_in_a_row = 5

pub view Stage() {
  <section class="stage" aria-label="Preview">
    if session.scenes.size > scenes_in_a_row { <SceneCount/> }
    <tabs.Tabs
      id="scenes"
      class="scenes"
      aria-label="Scenes"
      items={session.scenes.map(it => it.id)}
      selected={session.scene.id}
      on.select={session.show_scene(value)}
    >
      view label(id) {
        if session.scene_of(id) is some(scene) {
          <Thumbnail scene={scene}/>
        }
      }
    </tabs.Tabs>
    <tabs.Panel id="scenes" class="scene">
      <div class="drawings" key={session.scene.id}>
        <Drawing scene={session.scene}/>
        if session.scene.has_turn() { <TurnDrawing scene={session.scene}/> }
      </div>
      <Checks scene={session.scene}/>
      if session.scene.has_turn() { <p class="turn-remark">{turn_remark}</p> }
    </tabs.Panel>
  </section>
}

// In a large home, some scenes have to be scrolled to.
view SceneCount() {
  live unusable = session.scenes.count(it => it.group != :body and it.verdict().concerns > 0)

  <p class="scene-count">
    "{session.scenes.size} scenes in all "
    if @unusable > 0 { <Pill status={:concern} text="{@unusable} not usable"/> }
  </p>
}

view Drawing(scene: Scene) {
  live measuring = if scene.group == :body { session.measuring } else { none }
  live tape = if @measuring is some(measure) { guide(measure, scene.seated) } else { none }

  <div class="drawing">
    <Zoomable label="Drawing" most={4.0} fills>
      if @tape is some(tape) {
        <Picture scene={scene} marks={[tape]} measuring={@measuring}/>
      } else {
        <Picture scene={scene} marks={marks(scene.group, scene.seated)}/>
      }
    </Zoomable>
    if [Group.body, scene.group].any(group => is_guessed(:at_eye_level(group), scene.seated)) {
      <p class="guess-note">"Gray means not fully measured"</p>
    }
  </div>
}

view TurnDrawing(scene: Scene) {
  <div class="turn-drawing">
    <Zoomable label="Drawing from above" most={4.0} fills>
      <OverheadPicture scene={scene}/>
    </Zoomable>
  </div>
}

view Thumbnail(scene: Scene) {
  <span class="thumbnail" aria-hidden="true"><Picture scene={scene}/></span>
  <span class="scene-title">{scene.title}</span>
  <Pills scene={scene}/>
}

table urgency(status: Status) -> (Int, Str) {
  :concern   => (0, "Concern")
  :unchecked => (1, "Unchecked")
  :fine      => (2, "Fine")
}

view Checks(scene: Scene) {
  <ul class="checks" aria-label="Checks: {scene.title}">
    for finding in scene.findings().sorted_by(it => urgency(it.status()).0) {
      status = finding.status()
      <li data-status={status.name} data-topic={finding.topic.name}>
        <StatusIcon status={status}/>
        <h3>"{finding.topic.label} " <span class="word">{urgency(status).1}</span></h3>
        <p>{describe(finding, scene.seated)}</p>
      </li>
    }
  </ul>
}

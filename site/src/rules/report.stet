// The list to take to the supplier. The page and the copied text are both made from one Report.
import fields
import ./checks { needs }
import ./choices { choices }
import ./fitting { Fitting, Scene }
import ./measures { Group, Measure, number_typed }
import ./seated { Seated, measures_in_use }
import ./turn { length_in_use }
import ./verdict { Finding, Status }
import ./wording { describe, labels, plates_remark, turn_remark }

pub data Option { part: Text, choice: Text, detail: Text }

pub Option is fields.Fields

// A concern, a check that couldn't be made, or a missing measurement that no check needs.
pub data OpenPoint { place: Text, topic: Text, text: Text }

pub fn OpenPoint.new(scene: Scene, finding: Finding) -> OpenPoint {
  claim result.place == scene.title and result.topic == finding.topic.label
  claim result.text == describe(finding, scene.seated)

  OpenPoint {
    place: scene.title,
    topic: finding.topic.label,
    text: describe(finding, scene.seated),
  }
}

fn OpenPoint.unmeasured(measure: Measure) -> OpenPoint {
  claim result.topic == measure.label

  OpenPoint {
    place: if measure.group == :body { "Resident" } else { "Home" },
    topic: measure.label,
    text: "It's missing, though no check here needs it.",
  }
}

pub data Figure { key name: Text, amount: Text }

pub data Report {
  title: Text,
  mobility: Text,
  warning: Text?,
  options: List<Option>,
  options_remark: Text?,
  concerns: List<OpenPoint>,
  unchecked: List<OpenPoint>,
  body: List<Figure>,
  in_chair: List<Figure>,
  clearances: List<Figure>,
  scenes: List<Scene>,
  notes: Text,
}

pub const small_print = "The parts are from a sample range, and the cushion's compression is estimated from the weight. {turn_remark} Confirm everything with a therapist, in a trial chair."

// What stands in for an empty list, on the page and in the copied text.
pub const no_concerns = "None in what was checked."
pub const nothing_unchecked = "Every check was made."
pub const no_furniture = "No furniture was checked."

// Whether the points have every finding with this status, in every scene, and just `others` more.
spec fn lists_all(points: [OpenPoint], scenes: [Scene], status: Status, others: Int) -> Bool {
  points.size == scenes.sum(scene => scene.findings().count(it => it.status() == status)) + others
    and every scene in scenes {
      every finding in scene.findings() {
        if finding.status() == status { points.has(OpenPoint(scene, finding)) }
      }
    }
}

pub fn Report.new(fitting: Fitting) -> Report {
  claim result.scenes == fitting.scenes()
  claim lists_all(result.concerns, result.scenes, :concern, 0)
  claim lists_all(result.unchecked, result.scenes, :unchecked, unneeded(fitting).size)
  claim every measure in unneeded(fitting) { result.unchecked.has(OpenPoint.unmeasured(measure)) }
  claim result.body == figures(:body, fitting.seated())
  claim result.clearances == figures(:clearance, fitting.seated())

  // The list never passes for complete while a field of the body or a clearance is missing.
  claim every measure: Measure {
    if measure.group is :body | :clearance and number_typed(fitting.entries, measure) is none {
      not result.unchecked.is_empty()
    }
  }

  (seated, scenes) = (fitting.seated(), fitting.scenes())
  weight = seated.readings.get(:weight)
  unmade = open_points(scenes, :unchecked)
  prove every measure: Measure {
    if holds_up_a_check(measure, scenes) { not unmade.is_empty() }
  }

  Report {
    title: if fitting.name.is_blank() {
      "Wheelchair fitting"
    } else {
      "Wheelchair for {fitting.name.trim()}"
    },
    mobility: "How they move the chair: {fitting.mobility.label.lower_ascii()}.",
    warning: if fitting.is_example {
      "This began as the example, so some measurements may be made up."
    } else {
      none
    },
    options: choices(fitting.chair).map(choice => {
      Option {
        part: choice.part().label,
        choice: choice.label(),
        detail: choice.detail(fitting.chair, weight),
      }
    }),
    options_remark: plates_remark(seated),
    concerns: open_points(scenes, :concern),
    unchecked: unmade + unneeded(fitting).map(OpenPoint.unmeasured),
    body: figures(:body, seated),
    in_chair: [
      figure("Seat height, sat on", seated.seat_height()),
      figure("Knee height", seated.knee_top()),
      figure("Elbow, from the floor", seated.elbow()),
      figure("Width in use", seated.width()),
      figure("Length in use", length_in_use(seated)),
    ],
    clearances: figures(:clearance, seated),
    scenes,
    notes: fitting.notes.trim(),
  }
}

// The missing measurements that hold up no check, such as the arm length of someone who is pushed.
// Those that a place has in use are all needed.
fn unneeded(fitting: Fitting) -> List<Measure> {
  claim every measure: Measure {
    result.has(measure)
      == (measure.group is :body | :clearance
        and number_typed(fitting.entries, measure) is none
        and not holds_up_a_check(measure, fitting.scenes()))
  }

  (readings, scenes) = (fitting.seated().readings, fitting.scenes())
  Measure.all.filter(measure => {
    measure.group is :body | :clearance
      and not readings.has(measure)
      and not holds_up_a_check(measure, scenes)
  })
}

fn holds_up_a_check(measure: Measure, scenes: [Scene]) -> Bool {
  scenes.any(scene => {
    scene.findings().any(it => it.status() == :unchecked and needs(it.topic).has(measure))
  })
}

fn open_points(scenes: [Scene], status: Status) -> List<OpenPoint> {
  claim lists_all(result, scenes, status, 0)

  var points = List<OpenPoint>()
  for scene in scenes { points.extend(points_in(scene, status)) }

  points
}

fn points_in(scene: Scene, status: Status) -> List<OpenPoint> {
  claim result.size == scene.findings().count(it => it.status() == status)
  claim every finding in scene.findings() {
    if finding.status() == status { result.has(OpenPoint(scene, finding)) }
  }

  scene.findings().filter(it => it.status() == status).map(finding => OpenPoint(scene, finding))
}

fn figure(name: Str, amount: Int?, unit: Str = "mm") -> Figure {
  claim result.name == name
  claim if amount is some(known) {
    result.amount == "{known} {unit}"
  } else {
    result.amount == "Unchecked"
  }

  Figure { name, amount: if amount is some(known) { "{known} {unit}" } else { "Unchecked" } }
}

pub fn figures(group: Group, seated: Seated) -> List<Figure> {
  claim every measure in measures_in_use(group, seated.approach) {
    result.has(figure(measure.label, seated.amount(measure), unit: measure.unit()))
  }

  measures_in_use(group, seated.approach)
    .map(measure => figure(measure.label, seated.amount(measure), unit: measure.unit()))
}

pub fn place_figures(scene: Scene) -> List<Figure> {
  measured = figures(scene.group, scene.seated)
  if scene.group != :door { return measured }
  [Figure { name: "Approach", amount: scene.seated.approach.label }] + measured
}

pub fn Report.places(self) -> List<Scene> {
  claim every scene in @scenes { result.has(scene) == (scene.group != :body) }
  claim result.size == @scenes.count(scene => scene.group != :body)

  @scenes.filter(scene => scene.group != :body)
}

// The places under "Home". Those that are gathered are only named, in one line after the others.
pub data Listing { in_full: List<Scene>, gathered: List<Scene> }

// The gathered places are called usable, so one that's unchecked stays in full, concern or not.
pub fn Report.listing(self, is_short: Bool) -> Listing {
  // Each place is there exactly once, and each part is in the order of the scenes.
  claim is_permutation(result.in_full + result.gathered, @places())
  claim result.gathered == @places().filter(it => is_short and it.verdict().is_clear())
  claim result.in_full == @places().filter(it => not (is_short and it.verdict().is_clear()))

  // The supplier never takes a place for usable when a check there failed, or couldn't be made.
  claim every scene in result.gathered {
    every finding in scene.findings() { finding.status() == :fine }
  }

  places = @places()
  if not is_short { return Listing { in_full: places, gathered: [] } }

  Listing {
    in_full: places.filter(it => not it.verdict().is_clear()),
    gathered: places.filter(it => it.verdict().is_clear()),
  }
}

pub fn Listing.gathered_line(self) -> Text? {
  claim (result is none) == @gathered.is_empty()
  claim every scene in @gathered { result is some(line) and line.contains(scene.title) }

  if @gathered.is_empty() { return none }
  "Usable: {@gathered.map(it => copy it.title).join(", ")}"
}

fn Listing.lines(self) -> List<Text> {
  claim result.size == @in_full.size + if @gathered.is_empty() { 0 } else { 1 }
  claim every at, scene in @in_full { result[at] == place_line(scene) }
  claim if @gathered_line() is some(line) { result.last() == line }

  var lines = @in_full.map(place_line)
  if @gathered_line() is some(line) { lines.push(line) }
  lines
}

pub fn Report.plain_text(self, is_short: Bool = false) -> Text {
  claim result.contains(section("Open concerns", @concerns.map(point_line), if_none: no_concerns))
  claim result.contains(
    section("Unchecked", @unchecked.map(point_line), if_none: nothing_unchecked)
  )
  claim result.contains(section("Home", @clearances.map(figure_line) + @listing(is_short).lines()))

  var parts: List<Text> = ["{@title}\n{@mobility}"]
  if @warning is some(warning) { parts.push(warning) }
  parts.push(section("Options", @options.map(it => "{it.part}: {it.choice} ({it.detail})")))
  if @options_remark is some(remark) { parts.push(remark) }
  parts.push(section("Open concerns", @concerns.map(point_line), if_none: no_concerns))
  parts.push(section("Unchecked", @unchecked.map(point_line), if_none: nothing_unchecked))
  parts.push(section("Resident", @body.map(figure_line)))
  parts.push(section("In this chair", @in_chair.map(figure_line)))
  parts.push(section("Home", @clearances.map(figure_line) + @listing(is_short).lines()))
  if @places().is_empty() { parts.push(no_furniture) }
  if not @notes.is_empty() { parts.push("Notes\n{@notes}") }
  parts.push(small_print)
  parts.join("\n\n")
}

fn section(heading: Str, lines: [Text], if_none: Str = "None.") -> Text {
  claim result.starts_with(heading)
  claim every line in lines { result.contains(line) }

  if lines.is_empty() { "{heading}\n{if_none}" } else { "{heading}\n- {lines.join("\n- ")}" }
}

fn point_line(point: OpenPoint) -> Text {
  claim result.starts_with(point.place) and result.ends_with(point.text)

  "{point.place}, {point.topic.lower_ascii()}: {point.text}"
}

fn figure_line(figure: Figure) -> Text { "{figure.name}: {figure.amount}" }

fn place_line(scene: Scene) -> Text {
  marked = labels(scene.group, scene.verdict()).map(it => copy it.text).join(", ")
  "{scene.title}: {marked} ({place_figures(scene).map(figure_line).join("; ")})"
}

// One resident's fitting: everything that's been entered, and all that gets saved.
import json { Json }
import ./chair { Chair, WholeChair }
import ./measures { Entries, Group, Measure, number_typed, read_all }
import ./seated { Approach, Mobility, Seated }
import ./verdict { Finding, Verdict, findings, verdict }

pub table Furniture | group: Group | label: Str {
  table             | :table       | "Table"
  door              | :door        | "Door"
  bed               | :bed         | "Bed"
}

// Only a door's approach is used.
pub data Place {
  kind: Furniture,
  name: Text,
  entries: Entries = Entries(),
  approach: Approach = :not_said,
}

pub fn Place.title(self) -> Text {
  claim if not @name.is_blank() { result == @name.trim() }

  if @name.is_blank() { "Unnamed {@kind.name}" } else { @name.trim() }
}

pub type PlaceId = Int where it > 0

// `entries` has the body's measurements and the clearances.
pub data Fitting {
  name: Text = "",
  mobility: Mobility = :hands,
  entries: Entries,
  places: Map<PlaceId, Place>,
  chair: Chair,
  notes: Text = "",
  is_example: Bool = false,
}

pub Furniture is Json
pub Place is Json
pub Fitting is Json

// The choices that a file has to give. Any other field that's lost opens as empty.
data Required is Json { mobility: Mobility, chair: WholeChair }

// This is none if the text isn't a fitting that was saved.
pub fn Fitting.from_file(text: Str) -> Fitting? {
  _ = try json.try_decode<Required>(text)
  json.try_decode<Fitting>(text)
}

// A new fitting has a clearance to start from, but not one measurement.
pub fn Fitting.blank() -> Fitting {
  claim every measure, _ in result.entries { measure is :table_clearance | :door_clearance }
  claim every _, place in result.places { place.entries.is_empty() }

  var entries = Entries()
  entries[:table_clearance] = "20"
  entries[:door_clearance] = "25"

  var fitting = Fitting { entries, places: Map(), chair: Chair {} }
  for kind in Furniture.all { _ = fitting.add_place(kind) }
  fitting
}

pub fn Fitting.add_place(edit self, kind: Furniture) -> PlaceId {
  // The new place has no measurements, and doesn't take the spot of another.
  claim @places.get(result) is some(added) and added.kind == kind and added.entries.is_empty()
  claim not (old @places).has(result) and @places.size == old @places.size + 1
  claim every id, place in old @places { @places.get(id) == place }
  claim identical(self, Fitting { ..old self, places: @places })

  var name: Text = kind.label, number = 1
  while @places.any((_, place) => place.title() == name) {
    number += 1
    name = "{kind.label} {number}"
  }

  id = @free_id()
  @places[id] = Place { kind, name }
  id
}

// The number after the highest. A file can have the highest there is, and then it's the first gap.
fn Fitting.free_id(self) -> PlaceId {
  claim not @places.has(result)

  var id = Int(@places.keys().max() else 0).checked_add(1) else 1
  while @places.has(id) { id += 1 }
  id
}

// Whether this is the fitting's sitter in its chair, at the furniture whose fields are `own`.
pub spec fn Fitting.is_seated_as(self, own: Entries, seated: Seated) -> Bool {
  seated.chair == @chair and seated.mobility == @mobility and every measure: Measure {
    fields = if measure.group is :table | :door | :bed { own } else { @entries }
    seated.readings.get(measure) == number_typed(fields, measure)
  }
}

// `own` has the measurements of one piece of furniture.
pub fn Fitting.seated_at(self, own: Entries, approach: Approach) -> Seated {
  claim @is_seated_as(own, result) and result.approach == approach

  Seated { chair: @chair, mobility: @mobility, readings: read_all(@entries, own), approach }
}

pub fn Fitting.seated(self) -> Seated {
  claim @is_seated_as(Entries(), result)

  @seated_at(Entries(), :not_said)
}

// The sitter in the chair, either alone or at a piece of furniture. `id` is that place's.
pub data Scene { key id: Int, title: Text, group: Group, seated: Seated }

pub const chair_scene = 0

pub fn Scene.in_chair(self, chair: Chair) -> Scene {
  claim result == Scene { ..self, seated: Seated { ..@seated, chair } }

  Scene { ..self, seated: @seated.in_chair(chair) }
}

pub fn Scene.has_turn(self) -> Bool { @group == :door and @seated.approach == :turn }

// Other claims are stated with these two, so a slip in one would otherwise be on both sides.
pub fn Scene.findings(self) -> List<Finding> {
  claim result == findings(@group, @seated)

  findings(@group, @seated)
}

pub fn Scene.verdict(self) -> Verdict {
  claim result == verdict(@group, @seated)

  verdict(@group, @seated)
}

// Whether the scene has the place's name, approach and measurements, and the checks for its kind.
pub spec fn Fitting.is_scene_of(self, place: Place, scene: Scene) -> Bool {
  group: Group = match place.kind {
    :table => :table
    :door => :door
    :bed => :bed
  }

  scene.title == place.title()
    and scene.group == group
    and scene.seated.approach == place.approach
    and @is_seated_as(place.entries, scene.seated)
}

// The chair's own scene comes first, and then there's one for each place, in their order.
pub fn Fitting.scenes(self) -> List<Scene> {
  claim result.size == 1 + @places.size
  claim result[0].id == chair_scene and result[0].group == :body
  claim @is_seated_as(Entries(), result[0].seated)
  claim every at, id in @places.keys() {
    result[at + 1].id == id and @is_scene_of(@places[id], result[at + 1])
  }

  // No place drops out, and none can be shown with another's verdict.
  claim every id, _ in @places { result.any(scene => scene.id == id) }
  claim every later in 0..result.size {
    every earlier in 0..later { result[earlier].id != result[later].id }
  }

  alone = Scene { id: chair_scene, title: "In the chair", group: :body, seated: @seated() }
  at_places = @places.map((id, place) => {
    Scene {
      id,
      title: place.title(),
      group: place.kind.group,
      seated: @seated_at(place.entries, place.approach),
    }
  })

  [alone] + at_places
}

pub fn total(scenes: [Scene]) -> Verdict {
  claim result.concerns == scenes.sum(scene => scene.verdict().concerns)
  claim result.unchecked == scenes.sum(scene => scene.verdict().unchecked)

  verdicts = scenes.map(scene => scene.verdict())
  Verdict { concerns: verdicts.sum(it => it.concerns), unchecked: verdicts.sum(it => it.unchecked) }
}

// How many concerns these scenes would have with another chair.
pub fn concerns_with(chair: Chair, scenes: [Scene]) -> Int {
  // A suggestion's claims are stated with this, so it has one of its own.
  claim result
    == scenes.sum(scene => verdict(scene.group, Seated { ..scene.seated, chair }).concerns)
  claim never panics

  scenes.sum(scene => Int(verdict(scene.group, scene.seated.in_chair(chair)).concerns))
}

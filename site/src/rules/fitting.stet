// One resident's fitting: everything that's been entered, and all that gets saved.
import json { Json }
import ./chair { Chair }
import ./measures { Entries, Group, read_all }
import ./seated { Mobility, Seated }
import ./verdict { Finding, Verdict, findings, verdict }

pub table Furniture | group: Group | label: Str {
  table             | :table       | "Table"
  door              | :door        | "Door"
  bed               | :bed         | "Bed"
}

pub data Place { kind: Furniture, name: Text, entries: Entries = Entries() }

pub fn Place.title(self) -> Text {
  if @name.is_blank() { "Unnamed {@kind.name}" } else { @name.trim() }
}

pub type PlaceId = Int where it > 0

// `entries` has the body's measurements and the clearances.
pub data Fitting {
  name: Text = "",
  mobility: Mobility = :hands,
  entries: Entries,
  places: Map<PlaceId, Place>,
  chair: Chair,
  notes: Text = "",
  is_example: Bool = false,
}

pub Furniture is Json
pub Place is Json
pub Fitting is Json

// A new fitting has a clearance to start from, but not one measurement.
pub fn Fitting.blank() -> Fitting {
  var entries = Entries()
  entries[:table_clearance] = "20"
  entries[:door_clearance] = "25"

  var fitting = Fitting { entries, places: Map(), chair: Chair {} }
  for kind in Furniture.all { _ = fitting.add_place(kind) }
  fitting
}

pub fn Fitting.add_place(edit self, kind: Furniture) -> PlaceId {
  var name: Text = kind.label, number = 1
  while @places.any((_, place) => place.title() == name) {
    number += 1
    name = "{kind.label} {number}"
  }

  id = (@places.keys().max() else 0) + 1
  @places[id] = Place { kind, name }
  id
}

// `own` has the measurements of one piece of furniture.
pub fn Fitting.seated_at(self, own: Entries) -> Seated {
  Seated { chair: @chair, mobility: @mobility, readings: read_all(@entries, own) }
}

pub fn Fitting.seated(self) -> Seated { @seated_at(Entries()) }

// The sitter in the chair, either alone or at a piece of furniture. `id` is that place's.
pub data Scene { key id: Int, title: Text, group: Group, seated: Seated }

pub const chair_scene = 0

pub fn Scene.findings(self) -> List<Finding> { findings(@group, @seated) }
pub fn Scene.verdict(self) -> Verdict { verdict(@group, @seated) }

// The chair's own scene comes first.
pub fn Fitting.scenes(self) -> List<Scene> {
  alone = Scene { id: chair_scene, title: "In the chair", group: :body, seated: @seated() }
  at_places = @places.map((id, place) => {
    Scene { id, title: place.title(), group: place.kind.group, seated: @seated_at(place.entries) }
  })

  [alone] + at_places
}

pub fn total(scenes: [Scene]) -> Verdict {
  verdicts = scenes.map(scene => scene.verdict())
  Verdict { concerns: verdicts.sum(it => it.concerns), unchecked: verdicts.sum(it => it.unchecked) }
}

// How many concerns these scenes would have with another chair.
pub fn concerns_with(chair: Chair, scenes: [Scene]) -> Int {
  scenes.sum(scene => Int(verdict(scene.group, scene.seated.in_chair(chair)).concerns))
}

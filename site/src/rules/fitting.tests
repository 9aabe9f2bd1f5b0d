import ./example { example }

fn verdicts(fitting: Fitting) -> List<(Text, Int, Int)> {
  fitting.scenes()
    .map(it => (copy it.title, Int(it.verdict().concerns), Int(it.verdict().unchecked)))
}

test "the example has two concerns, and one check still to make" {
  expect verdicts(example()) == [
    ("In the chair", 1, 0), ("Dining table", 1, 0), ("Bedroom door", 0, 0), ("Garden door", 0, 1),
    ("Bed", 0, 0),
  ]
  expect total(example().scenes()) == Verdict { concerns: 2, unchecked: 1 }
}

test "nothing in a blank fitting is usable" {
  expect verdicts(Fitting.blank())
    == [("In the chair", 0, 7), ("Table", 0, 5), ("Door", 0, 4), ("Bed", 0, 1)]
}

test "a new place has an id and a name of its own" {
  var fitting = Fitting.blank()
  fitting.places.retain((id, _) => id != 1)
  expect fitting.add_place(:door) == 4 and fitting.add_place(:door) == 5
  expect fitting.places.values().map(it => it.title()) == ["Door", "Bed", "Door 2", "Door 3"]
}

// A file may number its places in any way. The claims say what's added, but not that it succeeds.
test "places can be added however the others are numbered, and the file still opens" (
  ids: Set<PlaceId>,
  from_the_top: Set<u8>,
  kinds: List<Furniture>,
) {
  var fitting = Fitting { ..example(), places: Map() }
  for id in ids { fitting.places[id] = Place { kind: :door, name: "" } }
  for gap in from_the_top {
    fitting.places[Int.max_value() - gap] = Place { kind: :bed, name: "" }
  }

  before = copy fitting.places
  for kind in kinds { _ = fitting.add_place(kind) }
  expect fitting.places.keys()[..before.size] == before.keys()
  expect fitting.places.values().map(it => it.kind) == before.values().map(it => it.kind) + kinds
  expect Fitting.from_file(json.encode(fitting)) == fitting
}

test "a measurement that a file has in the wrong place isn't used" {
  var fitting = example()
  fitting.entries[:threshold] = "0"
  fitting.entries[:door_clearance] = ""
  fitting.places[3].entries[:door_clearance] = "0"
  readings = fitting.seated_at(fitting.places[3].entries, :straight).readings
  expect not readings.has(:threshold) and not readings.has(:door_clearance)
}

test "a fitting reads back as it was saved" (fitting: Fitting) {
  expect Fitting.from_file(json.encode(fitting)) == fitting
}

fn names_in(object: json.Node) -> List<Text> { object.entries().map(it => Text(it.name)) }

// The names come from the file itself, so that this covers a field that's added later.
test "a file that has lost a field never opens with another chair or way of moving it" (
  fitting: Fitting,
) {
  saved = json.parse(json.encode(fitting))
  for name in names_in(saved.root()) {
    var damaged = saved.root().tree()
    _ = damaged.remove(name)
    opened = Fitting.from_file(damaged.json()) else continue
    expect opened.chair == fitting.chair and opened.mobility == fitting.mobility
  }
}

test "a file is refused if any of the chair's choices is missing, misspelled or null" (
  fitting: Fitting,
) {
  saved = json.parse(json.encode(fitting))
  names = names_in(saved.at("chair"))
  expect names.size == 9
  for name in names {
    var damaged = saved.root().tree()
    value = damaged.remove_at(["chair", name]) else panic("it was just listed")
    expect Fitting.from_file(damaged.json()) is none
    _ = damaged.put_at(["chair", "{name}x"], value)
    expect Fitting.from_file(damaged.json()) is none
    _ = damaged.put_at(["chair", name], :null)
    expect Fitting.from_file(damaged.json()) is none
  }
}

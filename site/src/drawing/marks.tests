import ../rules/chair { Chair }
import ../rules/helpers { sitter }
import ../rules/seated { Mobility }

fn written(group: Group, seated: Seated) -> List<Text> {
  marks(group, seated).map(mark => "{mark.figure} {mark.caption}")
}

test "the chair's picture has its heights and its reach" {
  expect written(:body, sitter()) == [
    "485 mm seat", "695 mm elbow", "1045 mm shoulder", "630 mm knee height",
    "Feet down knees lifted 5 mm", "690 mm wide in use", "150 mm reach past the rim",
  ]
}

test "each piece of furniture has its gaps" {
  seated =
    sitter(chair: Chair { plate_height: 50 }, changes: [(:underside, 610), (:bed_lowest, 520)])
  expect written(:table, seated) == [
    "625 mm knees",
    "610 mm underside",
    "15 mm too low for the knees",
    "210 mm toe room",
    "15 mm feet off the plates",
    "90 mm too low for the armrests",
  ]
  expect written(:door, seated)
    == ["800 mm clear opening", "690 mm wide in use", "55 mm on each side", "5 mm threshold"]
  expect written(:bed, seated)
    == ["485 mm seat", "520 mm mattress", "35 mm step up to the bed", "15 mm feet off the plates"]
}

test "a guessed measurement is never written down" (group: Group, chair: Chair) {
  for mark in marks(group, Seated { chair, mobility: :both, readings: Map() }) {
    expect mark.figure == "Unchecked" and mark.line is none and mark.status == Status.unchecked
  }
}

test "every span is as long as its label says" (group: Group, chair: Chair, mobility: Mobility) {
  for mark in marks(group, sitter(chair: chair, mobility: mobility)) {
    some(:span(from, to)) = mark.line else continue
    expect mark.figure == "{(to.x - from.x).abs() + (to.y - from.y).abs()} mm"
  }
}

test "feet on plates are measured to the floor, if they have to push" {
  expect written(:body, sitter(mobility: :feet)).has("65 mm short of the floor")
  low = sitter(chair: Chair { frame_height: 380 }, mobility: :feet)
  expect written(:body, low).has("Feet down knees lifted 85 mm")
}

import ../rules/chair { Chair }
import ../rules/helpers { sitter }

fn written(group: Group, seated: Seated) -> List<Text> {
  marks(group, seated).map(mark => "{mark.figure} {mark.caption}")
}

test "the chair's picture has its heights and its reach" {
  expect written(:body, sitter()) == [
    "485 mm seat", "695 mm elbow", "1045 mm shoulder", "630 mm knee height",
    "Feet down knees lifted 5 mm", "690 mm wide in use", "150 mm reach past the rim",
  ]
}

test "each piece of furniture has its gaps" {
  seated =
    sitter(chair: Chair { plate_height: 50 }, changes: [(:underside, 610), (:bed_lowest, 520)])
  expect written(:table, seated) == [
    "625 mm knees",
    "610 mm underside",
    "15 mm too low for the knees",
    "210 mm toe room",
    "15 mm feet off the plates",
    "90 mm too low for the armrests",
  ]
  expect written(:door, seated)
    == ["800 mm clear opening", "690 mm wide in use", "55 mm on each side", "5 mm threshold"]
  expect written(:bed, seated)
    == ["485 mm seat", "520 mm mattress", "35 mm step up to the bed", "15 mm feet off the plates"]
}

test "a guessed measurement is never written down" (group: Group, chair: Chair) {
  for mark in marks(group, Seated { chair, mobility: :both, readings: Map() }) {
    expect mark.figure == "Unchecked" and mark.line is none and mark.status == Status.unchecked
  }
}

import ./chair { Cushion }
import ./helpers { sitter }

test "a cushion sinks with the sitter's weight, until a fifth of it is left" {
  expect Cushion.air.compressed(62) == 71
  expect Cushion.air.compressed(100) == 52
  expect Cushion.air.compressed(350) == 20
}

// 70 kg sinks 25 mm into 50 mm of foam, on a frame of 460 mm.
test "each height starts from the compressed cushion" {
  seated = sitter()
  expect seated.seat_height() == 485
  expect seated.hanging_sole() == 65
  expect seated.elbow() == 695
  expect seated.shoulder() == 1045
  expect seated.hanging_palm() == 425
}

test "the knees rest on the cushion, unless the feet push them higher" {
  expect sitter(chair: Chair { plate_height: 50 }).knee_top() == 625
  expect sitter(chair: Chair { plate_height: 150 }).knee_top() == 710
  expect sitter(chair: Chair { frame_height: 340, footrests: :without }).knee_top() == 560
}

test "no height is known without the weight" {
  seated = sitter(missing: [:weight])
  expect seated.seat_height() is none and seated.knee_top() is none
  expect seated.elbow() is none and seated.hanging_palm() is none
}

test "the front is the toes or the footplates" {
  expect sitter().front() == 740
  expect sitter(chair: Chair { seat_depth: 500 }).front() == 760
  expect sitter(changes: [(:thigh_length, 400), (:shoe_length, 150)]).front() == 640
}

test "the width counts hands on the rims, and a body that's wider than the chair" {
  expect sitter().width() == 690
  expect sitter(mobility: :pushed).width() == 640
  expect sitter(changes: [(:elbow_width, 705)]).width() == 705
  expect sitter(changes: [(:hip_width, 715)]).width() == 715
}

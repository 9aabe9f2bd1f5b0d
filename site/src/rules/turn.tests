import ./chair { Chair, Wheels }
import ./example { example }
import ./helpers { sitter }

fn at_bedroom_door() -> Seated { example().scenes()[2].seated }

fn needed(seated: Seated) -> List<Int> { Turn.all.filter_map(it => corridor_needed(it, seated)) }

expect [-9, 0, 1, 2, 24, 25, 26].map(root_up) == [0, 0, 1, 2, 5, 5, 6]

test "the example's reaches and swings add up to the corridor that it needs" {
  seated = at_bedroom_door()
  expect End.all.filter_map(it => reach(it, seated)) == [670, 280] and half_width(seated) == 345
  expect End.all.filter_map(it => swing(it, seated)) == [779, 470]
  expect End.all.filter_map(it => tucked_swing(it, seated)) == [661, 370]
  expect needed(seated) == [1131, 1149] and length_in_use(seated) == 950
}

test "half the opening is rounded down, and half the width up" {
  var seated = at_bedroom_door()
  for (opening, inward) in [(739, 1157), (740, 1156), (741, 1156), (1600, 840)] {
    seated.readings[:opening] = opening
    expect needed(seated) == [inward, 1149]
  }

  seated.readings[:opening] = 827
  seated.readings[:elbow_width] = 701
  expect needed(seated) == [1139, 1158]
}

test "the back reaches to the wheels or the handles, whichever is further" {
  expect Wheels.all.filter_map(wheels => reach(:back, sitter(chair: Chair { wheels })))
    == [230, 255, 280, 305, 305]
}

test "a helper needs room to turn, but isn't part of the length in use" {
  var seated = at_bedroom_door()
  seated.chair.wheels = :transit
  seated.mobility = :pushed
  expect needed(seated) == [1268, 1237] and length_in_use(seated) == 900
  seated.mobility = :feet
  expect needed(seated) == [1036, 1078] and length_in_use(seated) == 900
}

test "plates that reach past the toes count only while they're in place" {
  var seated = at_bedroom_door()
  seated.chair = Chair { ..seated.chair, footrests: :swing_away, seat_depth: 500 }
  seated.readings[:shoe_length] = 180
  expect needed(seated) == [1078, 1105] and length_in_use(seated) == 900
  seated.mobility = :hands
  expect needed(seated) == [1100, 1123] and length_in_use(seated) == 920
}

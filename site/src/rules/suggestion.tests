import ./chair { ArmrestHeight, PlateHeight }
import ./choices { changes }
import ./effect { effect_of }
import ./example { example }
import ./fitting { Fitting }
import ./helpers { every_option, resized, unsettled }
import ./seated { Mobility }
import ./suggestion/offer { sits_worse }

fn suggested(fitting: Fitting) -> Chair { suggest(fitting.seated(), fitting.scenes()) }

test "the example keeps her cushion, on a lower frame" {
  expect changes(example().chair, suggested(example())) == [Choice.frame_height(340)]
}

test "plates that are swung aside are kept, at whatever height they were" (
  plate_height: PlateHeight,
) {
  chair = Chair { ..example().chair, footrests: :swing_away, plate_height }
  expect changes(chair, suggested(Fitting { ..example(), chair })) == [Choice.frame_height(340)]
}

test "from any chair, it finds one that clears the example's concerns" (start: Chair) {
  set_time_limit(120s)
  fitting = Fitting { ..example(), chair: start }
  expect concerns_with(suggested(fitting), fitting.scenes()) == 0
}

test "someone who is pushed gets narrower wheels for a narrow door" {
  var fitting = Fitting { ..example(), mobility: :pushed }
  fitting.places[3].entries[:opening] = "640"
  fitting.places[1].entries[:underside] = "660"
  fitting.places[2].entries[:corridor] = "1400"
  chair = suggested(fitting)
  expect chair.wheels == :transit and chair.footrests == :swing_away
  expect concerns_with(chair, fitting.scenes()) == 0
}

test "the seat isn't squeezed to get through a door" {
  var fitting = Fitting { ..example(), chair: suggested(example()) }
  fitting.places[3].entries[:opening] = "720"
  expect suggested(fitting) == fitting.chair
}

// Only a seat of 500 mm or more has the frame for 140 kg, and that's too wide for the garden door.
test "a frame that carries the sitter isn't given up for a door" {
  var fitting = example()
  fitting.entries[:weight] = "140"
  fitting.chair.seat_width = 500
  expect suggested(fitting).seat_width == 500
}

// No wheel is within easy reach of these arms, and only transit wheels get through the door.
test "someone who pushes with their hands keeps their push rims" {
  var fitting = Fitting { ..example(), chair: suggested(example()) }
  fitting.entries[:arm_length] = "400"
  fitting.places[3].entries[:opening] = "720"
  expect suggested(fitting).wheels != :transit
}

// These feet miss the floor on every frame, and the bed suits only a high one.
test "feet that can't reach the floor aren't lifted further to suit the bed" {
  var fitting = Fitting { ..example(), chair: suggested(example()) }
  fitting.entries[:lower_leg] = "400"
  fitting.places[4].entries[:bed_lowest] = "470"
  expect suggested(fitting).frame_height == 340
}

// A seat of 470 mm takes these hips too, but its frame is only rated for 125 kg.
test "a heavy sitter is offered the wider seat, if that also suits their hips" {
  var fitting = example()
  fitting.entries[:weight] = "140"
  fitting.entries[:hip_width] = "445"
  expect suggested(fitting).seat_width == 500
}

// Every seat is too deep for these thighs, and a deeper one pushes the toes further forward.
test "a seat that's still too deep is shortened, if that makes room to turn" {
  var fitting = Fitting { ..example(), chair: suggested(example()) }
  fitting.entries[:thigh_length] = "401"
  expect suggested(fitting) == fitting.chair
  fitting.places[2].entries[:corridor] = "1080"
  expect changes(fitting.chair, suggested(fitting)) == [Choice.seat_depth(380)]
}

// The plates reach past these shoes, and seats of 410 and 440 mm both suit the thighs.
test "the shallower of two good seats is offered, if only its plates have room to turn" {
  var fitting = Fitting { ..example(), mobility: :hands }
  fitting.entries[:shoe_length] = "130"
  expect suggested(fitting).seat_depth == 440
  fitting.places[2].entries[:corridor] = "1060"
  expect suggested(fitting).seat_depth == 410
}

// The armrests' top is at 670 mm, and any height up to 630 mm would go under the table.
test "armrests that can't be checked against the elbows are lowered no further than needed" {
  var fitting = example()
  fitting.chair = Chair { ..fitting.chair, frame_height: 340, armrest_height: 330 }
  fitting.entries[:elbow_height] = ""
  fitting.entries[:table_clearance] = "110"
  fitting.places[1].entries[:underside] = "740"
  fitting.places[1].entries[:table_top] = "780"
  fitting.places[1].entries[:leg_gap] = "1000"
  expect changes(fitting.chair, suggested(fitting)) == [Choice.armrest_height(290)]
}

// Every option but the cushion, and every position of each slider.
fn every_change() -> List<Choice> {
  heights = List.filled_by(400, it => it)
  every_option().filter(it => it is not :cushion(_))
    + heights.filter_map(it => Choice.armrest_height(try ArmrestHeight.of(it)))
    + heights.filter_map(it => Choice.plate_height(try PlateHeight.of(it)))
}

// The claim can't see the page, so this goes by the numbers that each option is shown with.
test "no single change would clear another concern from a suggestion, at no cost" (
  chair: Chair,
  mobility: Mobility,
  seed: u32,
) {
  set_time_limit(120s)
  var fitting = resized(Fitting { ..example(), chair, mobility }, seed)
  if each(false, true) { fitting = unsettled(fitting, seed) }
  fitting.chair = suggested(fitting)
  (seated, scenes) = (fitting.seated(), fitting.scenes())
  for change in every_change() {
    other = change.applied_to(fitting.chair)
    effect = effect_of(other, scenes)
    expect effect.removed == 0 or effect.added > 0 or any topic in Topic.all {
      topic.group == :body and misfit(topic, seated.in_chair(other)) > misfit(topic, seated)
    }
  }
}

// What a chair is judged by, in order: concerns about how they sit, places given up, and concerns
// in all.
fn standing(chair: Chair, fitting: Fitting) -> (Int, Int, Int) {
  before = fitting.scenes().map(it => Int(it.verdict().concerns))
  after = Fitting { ..fitting, chair }.scenes().map(it => Int(it.verdict().concerns))
  given_up = List.filled_by(before.size, at => at > 0 and before[at] == 0 and after[at] > 0)
  (after[0], given_up.count(it => it), after.sum())
}

// The chair suits the sitter as far as it can, and the bed is fixed at its height. So the bed is
// there to be lost, and the concerns at three tables can outnumber it.
fn with_a_bed_to_lose(take fitting: Fitting) -> Fitting {
  fitting.chair = suggested(Fitting { ..fitting, places: Map() })
  if fitting.seated().seat_height() is some(seat) {
    fitting.places[4].entries[:bed_lowest] = "{seat}"
    fitting.places[4].entries[:bed_highest] = "{seat}"
  }

  for id in 5..=6 { fitting.places[id] = fitting.places[1] }
  fitting
}

test "how they sit comes first, then keeping the places, and then the count of concerns" (
  chair: Chair,
  mobility: Mobility,
  seed: u32,
) {
  set_time_limit(120s)
  var fitting = unsettled(resized(Fitting { ..example(), chair, mobility }, seed), seed)
  if each(false, true) { fitting = with_a_bed_to_lose(fitting) }
  offered = suggested(fitting)
  (present, best) = (standing(fitting.chair, fitting), standing(offered, fitting))
  expect best.1 == 0 or best.0 < present.0
  for change in every_change() {
    for other in [change.applied_to(fitting.chair), change.applied_to(offered)] {
      rival = standing(other, fitting)
      is_allowed = rival.2 < present.2 and not sits_worse(other, fitting.seated())
      if is_allowed and (rival.1 == 0 or rival.0 < present.0) { expect best <= rival }
    }
  }
}

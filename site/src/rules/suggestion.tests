import ./example { example }
import ./fitting { Fitting }

fn suggested(fitting: Fitting) -> Chair { suggest(fitting.seated(), fitting.scenes()) }

test "the example keeps her cushion, on a lower frame" {
  expect changes(example().chair, suggested(example())) == [Choice.frame_height(340)]
}

test "from any chair, it finds one that clears the example's concerns" (start: Chair) {
  set_time_limit(120s)
  fitting = Fitting { ..example(), chair: start }
  expect concerns_with(suggested(fitting), fitting.scenes()) == 0
}

test "someone who is pushed gets narrower wheels for a narrow door" {
  var fitting = Fitting { ..example(), mobility: :pushed }
  fitting.places[3].entries[:opening] = "640"
  fitting.places[1].entries[:underside] = "660"
  chair = suggested(fitting)
  expect chair.wheels == :transit and chair.footrests == :swing_away
  expect concerns_with(chair, fitting.scenes()) == 0
}

test "the seat isn't squeezed to get through a door" {
  var fitting = Fitting { ..example(), chair: suggested(example()) }
  fitting.places[3].entries[:opening] = "720"
  expect suggested(fitting) == fitting.chair
}

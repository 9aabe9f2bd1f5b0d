import ../../rules/chair { Chair }
import ../../rules/checks { check }
import ../../rules/helpers { any_sitter, sitter }
import ../../rules/measures { Measure }
import ../../rules/seated { Mobility }

fn written(seated: Seated) -> List<Text> {
  Layout(seated).marks().map(mark => "{mark.figure} {mark.caption}")
}

test "the drawing has the corridor, the doorway, both swings and the width needed" {
  expect written(sitter()) == [
    "1300 mm corridor", "800 mm clear opening", "1176 mm corridor needed", "491 mm back swing",
    "124 mm to spare", "793 mm front swing",
  ]
}

test "each missing measurement takes the numbers that need it off the drawing" {
  for missing in Measure.all {
    unchecked = written(sitter(missing: [missing])).filter(it => it.starts_with("Unchecked "))
    expect unchecked.join(", ").replace("Unchecked ", "") == match missing {
      :hip_width | :elbow_width | :door_clearance =>
        "corridor needed, back swing, to spare, front swing"
      :thigh_length | :shoe_length => "corridor needed, to spare, front swing"
      :opening => "clear opening, corridor needed, to spare"
      :corridor => "corridor, corridor needed, to spare"
      else => ""
    }
  }
}

test "a shortfall is marked just when either turn is short" (
  chair: Chair,
  mobility: Mobility,
  seed: u32,
) {
  seated = any_sitter(chair, mobility, seed)
  is_short = [Topic.turning_in, :turning_out].any(it => check(it, seated)?.is_fine() == false)
  expect written(seated).any(it => it.ends_with(" mm short")) == is_short
}

test "every span on the drawing is as long as its label says" (
  chair: Chair,
  mobility: Mobility,
  seed: u32,
) {
  seated = any_sitter(chair, mobility, seed)
  for mark in Layout(seated).marks() {
    some(:span(from, to)) = mark.line else continue
    expect mark.figure == "{(to.x - from.x).abs() + (to.y - from.y).abs()} mm"
  }
}

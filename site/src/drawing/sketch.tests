import ../rules/helpers { sitter }

test "a hand that can reach the rim is drawn on it" {
  sketch = Sketch(sitter())
  expect sketch.arm_to(sketch.hand_target()).hand == at(60, 575)
}

test "an arm that's too short hangs above the rim" {
  sketch = Sketch(sitter(changes: [(:arm_length, 400)]))
  expect sketch.arm_to(sketch.hand_target()).hand.y == 647
}

test "feet are never drawn through what they rest on" {
  expect Sketch(sitter()).sole == 70
  expect Sketch(sitter(changes: [(:lower_leg, 380)])).sole == 105
}

test "anyone can be drawn" (seated: Seated) {
  sketch = Sketch(seated)
  expect sketch.arm_to(sketch.hand_target()).shoulder == sketch.shoulder_joint()
}

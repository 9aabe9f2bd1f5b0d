import ../rules/helpers { sitter }

test "one missing measurement turns its own figure or furniture gray, and no other" {
  for group in Group.all {
    expect not is_guessed(:at_eye_level(group), sitter())
    for missing in Measure.all {
      expect is_guessed(:at_eye_level(group), sitter(missing: [missing]))
        == (missing.group == group and missing != :corridor)
    }
  }
}

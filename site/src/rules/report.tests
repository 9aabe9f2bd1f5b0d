import unicode
import ./chair { Chair }
import ./example { example }
import ./fitting { Furniture, total }
import ./seated { Approach, Mobility }

test "the example's list, in full" {
  expect Report(Fitting { ..example(), notes: " Ask about a lap belt. " }).plain_text() == """
    Wheelchair for Margaret
    How they move the chair: with hands and feet.

    This began as the example, so some measurements may be made up.

    Options
    - Cushion: Deep air cell (100 mm thick, 71 mm when sat on)
    - Seat width: 440 mm (Between the armrests)
    - Seat depth: 440 mm (From the backrest to the front edge)
    - Frame height: 400 mm (From the floor, without the cushion)
    - Wheels: Self-propel 22 in (560 mm across, for a chair 640 mm wide)
    - Armrests: Desk length, flip-back (250 mm long)
    - Armrest height: 270 mm (Above the frame, so 670 mm from the floor)
    - Footrests: No footrests (The feet go on the floor)

    Open concerns
    - In the chair, feet to the floor: The feet hang 41 mm above the floor. They should touch, and lift the knees by 30 mm at most.
    - Dining table, knees under the table: The knees are 4 mm below the underside. That's 16 mm short of your 20 mm clearance.

    Unchecked
    - Garden door, over the threshold: Measure the threshold's height, or enter 0 if it's level.

    Resident
    - Weight: 62 kg
    - Hip width: 400 mm
    - Width across elbows: 500 mm
    - Thigh length: 480 mm
    - Thigh thickness: 145 mm
    - Lower leg: 430 mm
    - Shoe length: 250 mm
    - Elbow height: 200 mm
    - Shoulder height: 540 mm
    - Arm length: 590 mm

    In this chair
    - Seat height, sat on: 471 mm
    - Knee height: 616 mm
    - Elbow, from the floor: 671 mm
    - Width in use: 690 mm
    - Length in use: 950 mm

    Home
    - Table clearance: 20 mm
    - Door clearance: 25 mm
    - Dining table: Not usable (Underside height: 620 mm; Top height: 720 mm; Gap between legs: 880 mm; Free depth: 560 mm)
    - Bedroom door: Usable (Approach: With a turn; Clear opening: 826 mm; Threshold: 0 mm; Corridor width: 1200 mm)
    - Garden door: 1 unchecked (Approach: Straight on; Clear opening: 762 mm; Threshold: Unchecked)
    - Bed: Usable (Lowest height: 380 mm; Highest height: 780 mm)

    Notes
    Ask about a lap belt.

    {small_print}
    """
}

test "no concern or unchecked point is left off the list" (
  chair: Chair,
  mobility: Mobility,
  blanks: List<Measure>,
) {
  var fitting = Fitting { ..example(), chair, mobility }
  for measure in blanks { fitting.entries[measure] = "" }
  (report, counted) = (Report(fitting), total(fitting.scenes()))
  has_no_reach_check = mobility is :feet | :pushed or chair.wheels == :transit
  spare = if has_no_reach_check {
    [Measure.shoulder_height, :arm_length].count(it => blanks.has(it))
  } else {
    0
  }

  expect report.concerns.size == counted.concerns
  expect report.unchecked.size == counted.unchecked + spare
}

test "without the weight, the list gives no height on the cushion" {
  var fitting = example()
  fitting.entries[:weight] = "6 2"
  report = Report(fitting)
  expect report.in_chair.map(figure_line) == [
    "Seat height, sat on: Unchecked",
    "Knee height: Unchecked",
    "Elbow, from the floor: Unchecked",
    "Width in use: 690 mm",
    "Length in use: 950 mm",
  ]
  expect report.options[0].detail == "100 mm thick, unchecked when sat on"
}

test "the unchecked points name every missing measurement, and no other" (
  chair: Chair,
  mobility: Mobility,
  approach: Approach,
  kinds: Set<Furniture>,
  blanks: Set<Measure>,
) {
  var fitting = Fitting { ..example(), chair, mobility }
  fitting.places[3].entries[:threshold] = "0"
  fitting.places[2].approach = approach
  fitting.places.retain((_, place) => kinds.has(place.kind))
  for measure in blanks {
    fitting.entries[measure] = ""
    for _, edit place in fitting.places { place.entries[measure] = "" }
  }

  said = unicode.lower(
    Report(fitting).unchecked
      .map(it => {
        if it.text.starts_with("Needs ") { copy it.text } else { copy it.topic }
      })
      .join("\n")
  )
  for measure in Measure.all {
    has_form = measure.group is :body | :clearance or kinds.any(it => it.group == measure.group)
    has_field = has_form and (measure != :corridor or approach == :turn)
    expect said.contains(unicode.lower(measure.label)) == (has_field and blanks.has(measure))
  }
}

fn home_lines(text: Str) -> List<Text> {
  home = text.cut_text("\n\nHome\n").1 else panic("there's no Home")
  home.cut_text("\n\n").0.lines().map(it => "{it}")
}

test "the short text gathers the usable places, and is otherwise the same" {
  var fitting = Fitting { ..example(), notes: "Ask about a lap belt." }
  fitting.places[3].entries[:threshold] = "10"
  (full, short) = (Report(fitting).plain_text(), Report(fitting).plain_text(is_short: true))
  expect home_lines(short) == [
    "- Table clearance: 20 mm",
    "- Door clearance: 25 mm",
    "- Dining table: Not usable (Underside height: 620 mm; Top height: 720 mm; Gap between legs: 880 mm; Free depth: 560 mm)",
    "- Usable: Bedroom door, Garden door, Bed",
  ]
  expect short == full.replace(home_lines(full).join("\n"), home_lines(short).join("\n"))
}

test "the short text never calls an unchecked place usable" {
  expect home_lines(Report(example()).plain_text(is_short: true))[3..] == [
    "- Garden door: 1 unchecked (Approach: Straight on; Clear opening: 762 mm; Threshold: Unchecked)",
    "- Usable: Bedroom door, Bed",
  ]

  blank = Report(Fitting.blank())
  expect blank.plain_text(is_short: true) == blank.plain_text()
}

type ExamplePlace = Int where 1 <= it <= 4

test "the short text gathers just the places that the full one calls usable" (
  chair: Chair,
  mobility: Mobility,
  approach: Approach,
  blank: Measure?,
  picks: List<ExamplePlace>,
) {
  var home = example()
  home.places[2].approach = approach
  var fitting = Fitting { ..home, chair, mobility, places: Map() }
  for at, pick in picks { fitting.places[picks.size - at] = home.places[pick] }
  if blank is some(measure) { fitting.entries[measure] = "" }

  full = Report(fitting).plain_text()
  var kept = List<Text>(), names = List<Text>()
  for line in home_lines(full) {
    (name, figures) = line[2..].cut_text(": Usable (")
    if figures is none { kept.push(line) } else { names.push(name) }
  }

  if not names.is_empty() { kept.push("- Usable: {names.join(", ")}") }
  expect Report(fitting).plain_text(is_short: true)
    == full.replace(home_lines(full).join("\n"), kept.join("\n"))
}

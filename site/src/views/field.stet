// One measurement's field, with how to take it, or else what's wrong with it.
import unicode
import ../rules/measures { Entries, Entry, Measure, read_entry }
import ./status { Pill }

// `owner` tells apart the fields of two doors, for someone who can't see which card each is in.
pub view Field(measure: Measure, entries: Entries, owner: Str = "", on.enter: Text, ...label) {
  live text: Text = entries.get(measure) else ""
  live entry = read_entry(entries, measure)
  live problem = explain(@entry, measure, @text)

  <label class="field" data-measure={measure.name} ...>
    <span class="field-name">
      {measure.label}
      if @entry is not :valid(_) { <Pill status={:unchecked} text="Unchecked"/> }
    </span>
    <span class="input">
      <input
        inputmode="numeric"
        autocomplete="off"
        maxlength="12"
        aria-label={if owner.is_empty() { "{measure.label}" } else { "{owner}: {measure.label}" }}
        aria-description="In {measure.unit()}. {@problem else how_to(measure)}"
        aria-invalid={@problem is not none}
        value={@text}
        on.input={on.enter(value)}
      />
      {measure.unit()}
    </span>
    <small class.problem={@problem is not none}>{@problem else how_to(measure)}</small>
  </label>
}

fn explain(entry: Entry, measure: Measure, text: Str) -> Text? {
  match entry {
    :blank | :valid(_) => none
    :not_whole => "Enter a whole number of {measure.unit()}, in digits only."
    :contradicts(other) => "This and the {unicode.lower(other.label)} are the wrong way round."
    :out_of_range => {
      limits = "Enter {measure.least} to {measure.most} {measure.unit()}."
      if as_centimeters(measure, text) is some(size) {
        "{limits} If that's cm, type {size}."
      } else {
        limits
      }
    }
  }
}

// The likeliest slip is to read the other side of the tape.
fn as_centimeters(measure: Measure, text: Str) -> Int? {
  size = try (try text.trim().to_int()).checked_mul(10)
  if measure != :weight and measure.least <= size <= measure.most { size } else { none }
}

table how_to(measure: Measure) -> Str {
  :weight          => "It decides how far the cushion sinks."
  :hip_width       => "Straight across the widest part, seated."
  :elbow_width     => "Outside to outside, with the arms relaxed."
  :thigh_length    => "From behind the buttock to the back of the knee."
  :thigh_thickness => "From the seat to the top of the thigh."
  :lower_leg       => "From the back of the knee to the sole of the shoe."
  :shoe_length     => "From heel to toe, in their usual shoes."
  :elbow_height    => "From the seat to the underside of the bent elbow."
  :shoulder_height => "From the seat to the top of the shoulder."
  :arm_length      => "From the top of the shoulder to the middle of the palm."
  :table_clearance => "The least gap to keep above, beside and in front."
  :door_clearance  => "The least gap to keep on each side."
  :underside       => "From the floor to the lowest rail or drawer."
  :table_top       => "From the floor to the surface."
  :leg_gap         => "The narrowest gap where the chair pulls in."
  :free_depth      => "From the edge to the first thing that toes would hit."
  :opening         => "The narrowest gap, with the door fully open."
  :threshold       => "The height of the sill. Enter 0 if it's level."
  :corridor        => "From the door's wall to whatever faces it, handrails included. If both sides need a turn, measure the tighter."
  :bed_lowest      => "From the floor to the top of the mattress."
  :bed_highest     => "The same again, if the bed doesn't adjust."
}

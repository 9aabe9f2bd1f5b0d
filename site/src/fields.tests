// The proofs start from a Fitting. These check that what's typed on the page gets into it, in the
// right place.
import random { Rng }
import test_tabs { BrowserTab, css, open_tab }
import ./helpers { verdicts }
import ./rules/example { example }
import ./rules/fitting { Fitting, Furniture }
import ./rules/measures { Group, Measure }
import ./rules/seated { Approach, measures_in_use }
import ./rules/wording { labels }

with test_tabs

// Types each kind of slip in a field that the scene at this position needs, and then mends it.
fn try_slips(tab: BrowserTab, field: Str, measure: Measure, position: Int) {
  good = tab.value(field)
  for slip in ["", "O", "{good}.5", "-1", "4001"] {
    tab.type(field, slip)
    expect tab.texts(css("[data-measure={measure.name}] .pill")) == ["Unchecked"]
    expect verdicts(tab)[position].ends_with(" unchecked")
    tab.type(field, good)
    expect tab.count(css(".field .pill")) == 0
    expect verdicts(tab) == ["Fits", "Usable", "Usable", "Usable", "Usable"]
  }
}

// The example, with nothing left to check and no concern.
fn open_all_clear() -> BrowserTab {
  tab = open_tab("/")
  tab.click("Frame height: 340 mm")
  tab.click("Home")
  tab.type("Garden door: Threshold", "0")
  tab
}

test "a slip in any field of the home leaves its place unchecked" {
  set_time_limit(120s)
  tab = open_all_clear()
  try_slips(tab, "Table clearance", :table_clearance, 1)
  try_slips(tab, "Door clearance", :door_clearance, 2)
  for position, place in example().places {
    for measure in measures_in_use(place.kind.group, place.approach) {
      try_slips(tab, "{place.name}: {measure.label}", measure, position)
    }
  }
}

test "a slip in any field of the resident leaves a scene unchecked" {
  set_time_limit(120s)
  tab = open_all_clear()
  tab.click("Resident")
  for measure in Group.body.measures() {
    only_tables_need_it = measure is :elbow_width | :thigh_thickness | :shoe_length
    try_slips(tab, measure.label, measure, if only_tables_need_it { 1 } else { 0 })
  }
}

fn any_text(measure: Measure, edit rng: Rng) -> Text {
  match rng.below(8) {
    0 => ""
    1 => "1O"
    else => "{measure.least + rng.below(measure.most - measure.least + 1)}"
  }
}

// Makes one edit, both on the page and in the model.
fn edit_at_random(tab: BrowserTab, edit model: Fitting, edit rng: Rng) {
  ids = model.places.keys()
  match if ids.is_empty() { 0 } else { rng.below(12) } {
    0 | 1 => {
      kind = Furniture.all[rng.below(3)]
      tab.click("Add {kind.name}")
      _ = model.add_place(kind)
    }
    2 => {
      gone = ids[rng.below(ids.size)]
      tab.click("Remove {model.places[gone].name}")
      tab.click("Remove")
      model.places.retain((id, _) => id != gone)
    }
    3 => {
      tab.reload()
      tab.click("Home")
    }
    4 => {
      measure = Group.clearance.measures()[rng.below(2)]
      text = any_text(measure, edit rng)
      tab.type(measure.label, text)
      model.entries[measure] = text
    }
    else => {
      edit place = model.places[ids[rng.below(ids.size)]]
      if place.kind == :door {
        place.approach = Approach.all[rng.below(3)]
        tab.type("{place.name}: Approach", place.approach.label)
      }

      measures = measures_in_use(place.kind.group, place.approach)
      measure = measures[rng.below(measures.size)]
      text = any_text(measure, edit rng)
      tab.type("{place.name}: {measure.label}", text)
      place.entries[measure] = text
    }
  }
}

fn expect_shows(tab: BrowserTab, model: Fitting) {
  scenes = model.scenes()
  expect tab.texts(css(".scene-title")) == scenes.map(it => copy it.title)
  expect verdicts(tab)
    == scenes.map(it => labels(it.group, it.verdict()).map(label => copy label.text).join(", "))
  for _, place in model.places {
    for measure in measures_in_use(place.kind.group, place.approach) {
      expect tab.value("{place.name}: {measure.label}") == (place.entries.get(measure) else "")
    }
  }
}

// A page is slow to open, so this has a few long sessions in place of many generated short ones.
test "two tabs that edit the home both show what was typed, and its verdicts" {
  set_time_limit(120s)
  tabs = [open_tab("/"), open_tab("/")]
  for tab in tabs { tab.click("Home") }

  var model = example(), rng = random.new(each(1, 2, 3))
  for _ in 0..40 {
    edit_at_random(tabs[rng.below(2)], edit model, edit rng)
    for tab in tabs { expect_shows(tab, model) }
  }
}

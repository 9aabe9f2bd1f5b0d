// The fitting that's open, which is saved in the browser at each change, and what's on the screen.
import storage
import ./rules/chair { Chair }
import ./rules/choices { Choice }
import ./rules/example { example }
import ./rules/fitting { Fitting, Furniture, Place, PlaceId, Scene, chair_scene }
import ./rules/measures { Measure }
import ./rules/seated { Approach, Mobility, Seated }

pub table Step | label: Str {
  resident     | "Resident"
  home         | "Home"
  chair        | "Chair"
  list         | "Supplier list"
}

live saved = storage.slot("fitting", example())

pub live current: Fitting = @saved.value
pub live is_unreadable = @saved.is_unreadable
pub live scenes = @current.scenes()
pub live total = fitting.total(@scenes)

// The sitter in the chair, away from any furniture, as the first scene has them.
pub live seated: Seated = @scenes[0].seated

pub var step = Step.chair
var chosen_scene = chair_scene

// The body measurement whose field has the focus.
pub var measuring: Measure? = none

// Whether the supplier's list is shortened. It's no part of the fitting, so it isn't saved.
pub var is_list_short = false

// The chosen place may have been removed, perhaps in another tab.
pub live scene: Scene = scene_of(@chosen_scene) else @scenes[0]

pub fn scene_of(id: Int) -> Scene? { @scenes.first_where(it => it.id == id) }

pub fn go_to(step: Step) { (@step, @measuring) = (step, none) }
pub fn show_scene(id: Int) { @chosen_scene = id }
pub fn set_list_short(is_short: Bool) { @is_list_short = is_short }

pub fn start_measuring(measure: Measure) { (@measuring, @chosen_scene) = (measure, chair_scene) }
pub fn stop_measuring() { @measuring = none }

// A question can stay open while another tab works. So whatever destroys work is given what the
// person agreed to lose, and returns false, having done nothing, if that's no longer what's there.
pub fn replace_with(replacement: Fitting, agreed: Fitting) -> Bool {
  is_replaced = @saved.change(it => {
    if it != agreed { return false }
    it = replacement
    true
  })

  if is_replaced { @chosen_scene = chair_scene }
  is_replaced
}

pub fn remove_place(id: PlaceId, agreed: Place) -> Bool {
  @saved.change(it => {
    if it.places.get(id) != agreed { return false }
    it.places.retain((other, _) => other != id)
    true
  })
}

pub fn choose(choice: Choice) { @saved.change(it => it.chair = choice.applied_to(it.chair)) }

pub fn set_chair(chair: Chair) { @saved.change(it => it.chair = chair) }

pub fn set_name(name: Str) { @saved.change(it => it.name = name) }
pub fn set_notes(notes: Str) { @saved.change(it => it.notes = notes) }
pub fn set_mobility(mobility: Mobility) { @saved.change(it => it.mobility = mobility) }

// Keeps what was typed for the body or for a clearance.
pub fn enter(measure: Measure, text: Str) { @saved.change(it => it.entries[measure] = text) }

pub fn add_place(kind: Furniture) -> PlaceId { @saved.change(it => it.add_place(kind)) }

pub fn rename_place(id: PlaceId, name: Str) {
  @saved.change(it => if edit it.places.get(id) is some(place) { place.name = name })
}

pub fn set_approach(id: PlaceId, approach: Approach) {
  @saved.change(it => if edit it.places.get(id) is some(place) { place.approach = approach })
}

pub fn enter_at(id: PlaceId, measure: Measure, text: Str) {
  @saved.change(it => if edit it.places.get(id) is some(place) { place.entries[measure] = text })
}

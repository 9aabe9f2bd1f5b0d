// The fitting that's open, which is saved in the browser at each change, and what's on the screen.
import storage
import ./rules/choices { Choice }
import ./rules/example { example }
import ./rules/fitting { Fitting, Scene, chair_scene }

live saved = storage.slot("fitting", example())

pub live current: Fitting = @saved.value
pub live scenes = @current.scenes()
pub live total = fitting.total(@scenes)

var chosen_scene = chair_scene

// The chosen place may have been removed, perhaps in another tab.
pub live scene: Scene = @scenes.first_where(it => it.id == @chosen_scene) else @scenes[0]

pub fn show_scene(id: Int) { @chosen_scene = id }

pub fn choose(choice: Choice) { @saved.change(it => it.chair = choice.applied_to(it.chair)) }

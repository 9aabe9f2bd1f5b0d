import icons { Icon }
import widgets/dialog
import widgets/toasts
import ../rules/fitting { Furniture, Place, PlaceId }
import ../rules/measures { Group }
import ../rules/seated { Approach, measures_in_use }
import ../session
import ./field { Field }
import ./status { Pills }

pub view HomeForm() {
  <p class="intro">
    "A table or a door is only marked usable if it leaves the clearance that you choose here."
  </p>
  <div class="fields">
    for measure in Group.clearance.measures() {
      <Field
        measure={measure}
        entries={session.current.entries}
        on.enter={session.enter(measure, value)}
      />
    }
  </div>
  <div id="places" class="places" tabindex="-1">
    for id, place in session.current.places { <PlaceCard id={id} place={place}/> }
    if session.current.places.is_empty() {
      <p class="intro">
        "There's no furniture to check yet. Add the table, doors and bed that they use."
      </p>
    }
  </div>
  <div class="row">
    for kind in Furniture.all {
      <button on.click={Window.focus("place-{session.add_place(kind)}")}>
        <Icon name={icons.plus}/>
        "Add {kind.name}"
      </button>
    }
  </div>
}

view PlaceCard(id: PlaceId, place: Place) {
  action remove() {
    skip if running

    asked_about = copy place
    is_agreed = await dialog.confirm(
      "Remove {asked_about.title()}?",
      detail: "Its measurements will be lost.",
      accept: "Remove",
      is_destructive: true,
    )
    if is_agreed and not session.remove_place(id, asked_about) {
      toasts.show("That was changed in another tab, so nothing was removed.", kind: :error)
    }
  }

  <section
    class="place"
    class.shown={session.scene.id == id}
    aria-label={place.title()}
    on.focusin={session.show_scene(id)}
  >
    <header>
      <input
        id="place-{id}"
        aria-label="Name of {place.title()}"
        autocomplete="off"
        placeholder={place.title()}
        value={place.name}
        on.input={session.rename_place(id, value)}
      />
      if session.scene_of(id) is some(scene) { <Pills scene={scene}/> }
      <button class="ghost icon" aria-label="Remove {place.title()}" on.click={remove()}>
        <Icon name={icons.trash}/>
      </button>
    </header>
    <div class="fields">
      if place.kind == :door { <ApproachField id={id} place={place}/> }
      for measure in measures_in_use(place.kind.group, place.approach) {
        <Field
          measure={measure}
          entries={place.entries}
          owner={place.title()}
          on.enter={session.enter_at(id, measure, value)}
        />
      }
    </div>
  </section>
}

view ApproachField(id: PlaceId, place: Place) {
  hint = "A door off a corridor takes a turn."

  <label class="field approach">
    <span class="field-name">"Approach"</span>
    <select
      aria-label="{place.title()}: Approach"
      aria-description={hint}
      value={place.approach}
      on.change={session.set_approach(id, value)}
    >
      for approach in Approach.all { <option value={approach.name}>{approach.label}</option> }
    </select>
    <small>{hint}</small>
  </label>
}

import ../rules/measures { Group }
import ../rules/seated { Mobility }
import ../session
import ./field { Field }

pub view ResidentForm() {
  <p class="intro">
    "Measure them sitting upright on a firm, flat seat, in their usual clothes and shoes. Leave blank whatever you haven't measured."
  </p>
  <label>
    "Resident's name"
    <input
      id="resident-name"
      autocomplete="off"
      value={session.current.name}
      on.input={session.set_name(value)}
    />
  </label>
  <label>
    "How they move the chair"
    <select value={session.current.mobility} on.change={session.set_mobility(value)}>
      for mobility in Mobility.all { <option value={mobility.name}>{mobility.label}</option> }
    </select>
  </label>
  <div class="fields">
    for measure in Group.body.measures() {
      <Field
        measure={measure}
        entries={session.current.entries}
        on.enter={session.enter(measure, value)}
        on.focusin={session.start_measuring(measure)}
        on.focusout={session.stop_measuring()}
      />
    }
  </div>
}

// The sample range. Each option says what it would do to the concerns before it's chosen.
import ../rules/choices { Choice, choices }
import ../rules/effect { Effect, effect_of, is_overloaded }
import ../rules/wording { plates_remark }
import ../session
import ./slider { RangeInput }
import ./suggester { Suggester }

pub view ChairForm() {
  <p class="intro">
    "Try an option and watch the figure move. Beside each, a red + is how many concerns it would add, and a green − is how many it would remove."
  </p>
  <Suggester/>
  for chosen in choices(session.current.chair) key chosen.part() {
    match chosen.part() {
      :cushion | :wheels | :armrests | :footrests => <Options chosen={chosen}/>
      :seat_width | :seat_depth | :frame_height => <Sizes chosen={chosen}/>
      :armrest_height | :plate_height => <Slider chosen={chosen}/>
    }
  }
}

fn detail(choice: Choice) -> Text {
  choice.detail(session.current.chair, session.seated.readings.get(:weight))
}

fn size_of(choice: Choice) -> Int { choice.size() else panic("only a size is shown as a number") }

const too_heavy = "Overloaded by their weight"

fn overloads(option: Choice) -> Bool { is_overloaded(option, session.seated) }

view Options(chosen: Choice) {
  live options = chosen.part().options()

  <fieldset class="options">
    <legend>{chosen.part().label}</legend>
    for i, option in @options key i {
      <Offer option={option} chosen={chosen}>
        <b>{option.label()}</b><small>{detail(option)}</small>
        if overloads(option) {
          <strong class="overload" data-status="concern">{too_heavy}</strong>
        }
      </Offer>
    }
  </fieldset>
}

view Sizes(chosen: Choice) {
  live options = chosen.part().options()
  live overloaded = @options.filter(overloads).map(it => "{size_of(it)}")

  <fieldset class="sizes">
    <legend>"{chosen.part().label} " <small>"{detail(chosen)}, in mm"</small></legend>
    for i, option in @options key i {
      <Offer option={option} chosen={chosen}>"{size_of(option)}"</Offer>
    }
    if not @overloaded.is_empty() {
      <strong class="overload" data-status="concern">
        "{too_heavy}: {@overloaded.join(", ")} mm"
      </strong>
    }
  </fieldset>
}

view Offer(option: Choice, chosen: Choice, children: view()) {
  live effect = effect_of(option.applied_to(session.current.chair), session.scenes)

  <label>
    <input
      type="radio"
      name="part-{option.part().label}"
      aria-label="{option.part().label}: {option.label()}"
      aria-description={spoken(option, @effect)}
      checked={option == chosen}
      on.change={session.choose(option)}
    />
    <span class="option-name">children()</span>
    if @effect.added > 0 {
      <span class="effect" data-status="concern" title={adds(@effect)}>"+{@effect.added}"</span>
    }
    if @effect.removed > 0 {
      <span class="effect" data-status="fine" title={removes(@effect)}>"−{@effect.removed}"</span>
    }
  </label>
}

fn adds(effect: Effect) -> Text { "Adds {effect.added.with_noun("concern", "concerns")}" }
fn removes(effect: Effect) -> Text { "Removes {effect.removed.with_noun("concern", "concerns")}" }

fn spoken(option: Choice, effect: Effect) -> Text? {
  var parts = List<Text>()
  if effect.added > 0 { parts.push(adds(effect)) }
  if effect.removed > 0 { parts.push(removes(effect)) }
  if overloads(option) { parts.push(too_heavy) }
  if parts.is_empty() { none } else { parts.join(". ") }
}

view Slider(chosen: Choice) {
  live notches = chosen.part().options()
  live heights = @notches.map(size_of)

  fn slide(height: Int) {
    notch = @notches.first_where(it => size_of(it) == height) else panic("it only stops at a notch")
    session.choose(notch)
  }

  <div class="slider">
    <p><b>{chosen.part().label}</b><output>{chosen.label()}</output></p>
    <RangeInput
      aria-label={chosen.part().label}
      min={@heights[0]}
      max={@heights[@heights.size - 1]}
      step={@heights[1] - @heights[0]}
      amount={size_of(chosen)}
      on.set={slide(value)}
    />
    if chosen.part() == :plate_height and plates_remark(session.seated) is some(remark) {
      <small>{remark}</small>
    }
    <small>{detail(chosen)}</small>
  </div>
}

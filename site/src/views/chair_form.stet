// The sample range. Each option says what it would do to the concerns before it's chosen.
import ../rules/chair {
  Armrests, Cushion, Footrests, Wheels, frame_heights, seat_depths, seat_widths,
}
import ../rules/choices { Choice }
import ../rules/effect { Effect, effect_of, is_overloaded }
import ../rules/wording { plates_remark }
import ../session
import ./slider { RangeInput }
import ./suggester { Suggester }

pub view ChairForm() {
  live chair = session.current.chair

  <p class="intro">
    "Try an option and watch the figure move. Beside each, a red + is how many concerns it would add, and a green − is how many it would remove."
  </p>
  <Suggester/>
  <Options chosen={:cushion(@chair.cushion)} options={Cushion.all.map(it => Choice.cushion(it))}/>
  <Sizes
    chosen={:seat_width(@chair.seat_width)}
    options={seat_widths.map(it => Choice.seat_width(it))}
  />
  <Sizes
    chosen={:seat_depth(@chair.seat_depth)}
    options={seat_depths.map(it => Choice.seat_depth(it))}
  />
  <Sizes
    chosen={:frame_height(@chair.frame_height)}
    options={frame_heights.map(it => Choice.frame_height(it))}
  />
  <Options chosen={:wheels(@chair.wheels)} options={Wheels.all.map(it => Choice.wheels(it))}/>
  <Options
    chosen={:armrests(@chair.armrests)}
    options={Armrests.all.map(it => Choice.armrests(it))}
  />
  <Slider chosen={:armrest_height(@chair.armrest_height)}>
    <RangeInput
      aria-label="Armrest height"
      min="180"
      max="360"
      step="10"
      amount={@chair.armrest_height}
      on.set={session.choose(:armrest_height(value))}
    />
  </Slider>
  <Options
    chosen={:footrests(@chair.footrests)}
    options={Footrests.all.map(it => Choice.footrests(it))}
  />
  if @chair.footrests.has_plates {
    <Slider chosen={:plate_height(@chair.plate_height)}>
      <RangeInput
        aria-label="Footplate height"
        min="50"
        max="200"
        step="10"
        amount={@chair.plate_height}
        on.set={session.choose(:plate_height(value))}
      />
      if plates_remark(session.scenes[0].seated) is some(remark) { <small>{remark}</small> }
    </Slider>
  }
}

fn detail(choice: Choice) -> Text {
  choice.detail(session.current.chair, session.scene.seated.readings.get(:weight))
}

fn number(size: Choice) -> Text { size.label().replace(" mm", "") }

const too_heavy = "Overloaded by their weight"

fn overloads(option: Choice) -> Bool { is_overloaded(option, session.scenes[0].seated) }

view Options(chosen: Choice, options: [Choice]) {
  <fieldset class="options">
    <legend>{chosen.part()}</legend>
    for i, option in options key i {
      <Offer option={option} chosen={chosen}>
        <b>{option.label()}</b><small>{detail(option)}</small>
        if overloads(option) {
          <strong class="overload" data-status="concern">{too_heavy}</strong>
        }
      </Offer>
    }
  </fieldset>
}

view Sizes(chosen: Choice, options: [Choice]) {
  live overloaded = options.filter(overloads).map(number)

  <fieldset class="sizes">
    <legend>"{chosen.part()} " <small>"{detail(chosen)}, in mm"</small></legend>
    for i, option in options key i {
      <Offer option={option} chosen={chosen}>{number(option)}</Offer>
    }
    if not @overloaded.is_empty() {
      <strong class="overload" data-status="concern">
        "{too_heavy}: {@overloaded.join(", ")} mm"
      </strong>
    }
  </fieldset>
}

view Offer(option: Choice, chosen: Choice, children: view()) {
  live effect = effect_of(option.applied_to(session.current.chair), session.scenes)

  <label>
    <input
      type="radio"
      name="part-{option.part()}"
      aria-label="{option.part()}: {option.label()}"
      aria-description={spoken(option, @effect)}
      checked={option == chosen}
      on.change={session.choose(option)}
    />
    <span class="option-name">children()</span>
    if @effect.added > 0 {
      <span class="effect" data-status="concern" title={adds(@effect)}>"+{@effect.added}"</span>
    }
    if @effect.removed > 0 {
      <span class="effect" data-status="fine" title={removes(@effect)}>"−{@effect.removed}"</span>
    }
  </label>
}

fn adds(effect: Effect) -> Text { "Adds {effect.added.with_noun("concern", "concerns")}" }
fn removes(effect: Effect) -> Text { "Removes {effect.removed.with_noun("concern", "concerns")}" }

fn spoken(option: Choice, effect: Effect) -> Text? {
  var parts = List<Text>()
  if effect.added > 0 { parts.push(adds(effect)) }
  if effect.removed > 0 { parts.push(removes(effect)) }
  if overloads(option) { parts.push(too_heavy) }
  if parts.is_empty() { none } else { parts.join(". ") }
}

view Slider(chosen: Choice, children: view()) {
  <div class="slider">
    <p><b>{chosen.part()}</b><output>{chosen.label()}</output></p>
    children()
    <small>{detail(chosen)}</small>
  </div>
}

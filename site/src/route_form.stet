import icons { Icon }
import ./airports { Airport }
import ./desk
import ./examples { Examples }
import ./flight { span_of }
import ./route { End, Field, condition_of }
import ./study { warning_for }
import ./undo_buttons { UndoButtons }
import ./undo_keys
import ./words

pub view RouteForm() {
  <aside aria-label="Route" tabindex="-1" on.keydown={undo_keys.press(event, desk.saved_route)}>
    <Tools/>
    <StopFields end={:home} label="From"/>
    <StopFields end={:away} label="To"/>
    <section>
      <NumberField field={:distance} label="Distance"/>
      <Slider field={:distance} step={10}/>
      <p class="hint">"Airports fill in the great-circle distance. Airways are longer."</p>
      <NumberField field={:wind} label="Wind on the way out"/>
      <Slider field={:wind} step={5}/>
      <p class="ends" aria-hidden="true"><span>"− headwind"</span><span>"tailwind +"</span></p>
    </section>
    <Examples/>
  </aside>
}

view Tools() {
  <div class="tools">
    <button class="ghost small" on.click={desk.saved_route.change(it => it.turn_round())}>
      <Icon name={icons.arrow_up_down}/>"Turn round"
    </button>
    <UndoButtons part={desk.saved_route} name="the route" is_small={true}/>
  </div>
}

view StopFields(end: End, label: Str) {
  <section>
    <label class="airport">
      <span>{label}</span>
      <select
        aria-label={label}
        value={desk.route.stop(end).airport}
        on.change={desk.saved_route.change(it => it.choose(end, value))}
      >
        for airport in Airport.all {
          is_taken = airport == desk.route.stop(end.other()).airport
          <option value={airport.name} disabled={is_taken}>{airport.city}</option>
        }
      </select>
    </label>
    <NumberField field={:temperature(end)} label="Temperature"/>
    <Slider field={:temperature(end)} step={1}/>
    <NumberField field={:elevation(end)} label="Elevation"/>
    <NumberField field={:diversion(end)} label="Diversion from here"/>
  </section>
}

view NumberField(field: Field, label: Str) {
  live is_wrong =
    desk.aircraft is some(aircraft) and warning_for(aircraft, desk.route, field) is not none

  // A phone's number pad may have no minus sign.
  live may_be_negative = field is :wind | :temperature(_)

  <label class="entry">
    <span>{label}</span>
    <span class="box" class.wrong={@is_wrong}>
      <input
        aria-label={words.field_name(desk.route, field)}
        aria-invalid={@is_wrong}
        inputmode={if @may_be_negative { "text" } else { "numeric" }}
        autocomplete="off"
        value={desk.route.text(field)}
        on.input={desk.enter(field, value)}
      />
      <small>{words.unit(condition_of(field))}</small>
    </span>
  </label>
}

// A slider reaches as far as the aircraft's table does.
view Slider(field: Field, step: Int) {
  // The browser moves a slider as soon as a finger lands on it, even one that goes on to scroll.
  var is_touched = false

  fn set(text: Str) {
    if @is_touched { desk.trial.show(field, text) } else { desk.pick(field, text) }
  }

  fn end_touch() {
    @is_touched = false
    desk.trial.drop()
  }

  aircraft = desk.aircraft else return
  span = span_of(aircraft, condition_of(field))
  position = (desk.route.number(field) else 0).clamp(span.low, span.high)

  <input
    type="range"
    class.heat={field is :temperature(_)}
    aria-label="{words.field_name(desk.route, field)}, slider"
    min={span.low}
    max={span.high}
    step={if span.low % step == 0 { step } else { 1 }}
    value={position}
    on.input={set("{value}")}
    on.touchstart={@is_touched = true}
    on.pointerup={desk.trial.keep()}
    on.pointercancel={desk.trial.drop()}
    on.touchend={end_touch()}
    on.touchcancel={end_touch()}
  />
}

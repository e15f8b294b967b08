// The frame of the payload and range diagram. Places in it are in percent, from the top left.
import ./axis { Axis }
import ./desk
import ./envelope { Reading, Stretch }
import ./flight { span_of }
import ./study { Leg }
import ./words { number }

pub data Scale { across: Axis, up: Axis }

pub fn Scale.x(self, distance: Int) -> F64 { @across.percent(distance) }
pub fn Scale.y(self, payload: Int) -> F64 { 100.0 - @up.percent(payload) }

pub fn Scale.points(self, readings: [Reading]) -> Text {
  readings.map(it => "{@x(it.distance).to_fixed(2)},{@y(it.payload).to_fixed(2)}").join(" ")
}

pub fn Scale.line(self, stretches: [Stretch]) -> Text {
  @points(stretches.flat_map(stretch => stretch.readings))
}

// The axes and the grid, which can be dragged across to set the distance.
pub view Plot(leg: Leg, scale: Scale, children: view()) {
  // A drag belongs to the pointer that began it.
  var pointer: Int? = none

  fn is_dragging(event: PointerEvent) -> Bool { @pointer == event.id }

  fn move_to(event: PointerEvent) {
    span = span_of(leg.aircraft, :distance)
    tens = (event.x / event.width * F64(scale.across.most) / 10.0).round().to_int() else return
    desk.trial.show(:distance, "{(tens * 10).clamp(span.low, span.high)}")
  }

  <div class="frame">
    <span class="title-up">"Payload, kg"</span>
    <div
      class="plot"
      on.pointerdown={
        if event.button != 0 or (@pointer is not none and not is_dragging(event)) { return }
        @pointer = event.id
        move_to(event)
      }
      on.pointermove={if is_dragging(event) { move_to(event) }}
      on.pointerup={
        if not is_dragging(event) { return }
        @pointer = none
        desk.trial.keep()
      }
      // A finger that turns out to be scrolling or zooming the page didn't mean to change anything.
      on.pointercancel={if @pointer.take() is not none { desk.trial.drop() }}
    >
      for tick in scale.up.ticks() {
        <div class="level" style.top="{scale.y(tick)}%"><span>{number(tick)}</span></div>
      }
      for tick in scale.across.ticks() {
        <span class="tick" style.left="{scale.x(tick)}%">{number(tick)}</span>
      }
      children()
    </div>
    <span class="title-across">"Distance over the ground, km"</span>
  </div>
}

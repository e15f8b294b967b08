// When a click takes its own target away, the rest of a double click or tap lands on whatever has
// come up there. Stet drops that for a button, but a slider and the diagram act on the press
// itself.

// Where in the window that click was.
var spot: (F64, F64)? = none

// For a click on such a target. It covers that spot for as long as a double click can take.
pub action absorb(event: PointerEvent) {
  restart if running

  // A key's click has no place.
  @spot = if event.click_count > 0 { (event.client_x, event.client_y) } else { none }
  await next_draw()
  await sleep(500ms)
  @spot = none
}

pub view Cover() {
  (x, y) = @spot else return

  // It doesn't take the focus, or begin a selection.
  <div
    class="cover"
    role="presentation"
    style.left="{x}px"
    style.top="{y}px"
    on.mousedown={event.prevent_default()}
  ></div>
}

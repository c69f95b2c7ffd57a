// A click can put something else under the pointer, and the second half of a double click or tap
// wasn't meant for that. Stet keeps that half from buttons and links. This keeps it from the rest:
// the dial, which would draw an arrow, and text, which would be selected.
import browser

const longest_gap = 500ms

// A finger doesn't come down in quite the same place twice.
const furthest_pixels = 40.0

// The latest click, if it was on a control and a second could still follow.
var first: MouseEvent? = none

task drop_second_presses {
  document.on_click(click => remember(click), capture: true)
  document.on_pointerdown(press => if is_stray(press) { press.stop_propagation() }, capture: true)
  document.on_mousedown(press => if is_stray(press) { press.prevent_default() }, capture: true)
  await sleep(forever)
}

action remember(click: MouseEvent) {
  restart if running

  @first = if is_on_control(click) { click } else { none }
  await sleep(longest_gap)
  @first = none
}

// The dialog counts, since a click on its backdrop closes it.
fn is_on_control(event: MouseEvent) -> Bool {
  event.target?.as<Element>()?.matches("button, button *, a, dialog") == true
}

fn is_stray(press: MouseEvent) -> Bool {
  click = @first else return false
  not is_on_control(press)
    and (press.client_x - click.client_x).hypot(press.client_y - click.client_y) <= furthest_pixels
}

// Whether a click is the rest of a double one, for a control that would otherwise undo the first
// half. A browser counts a mouse's clicks, but may not count two taps that land a little apart.
pub fn continues(click: PointerEvent, previous: PointerEvent?) -> Bool {
  if click.click_count > 1 { return true }
  earlier = previous else return false
  click.touch and click.time_stamp - earlier.time_stamp < F64(longest_gap.ms())
}

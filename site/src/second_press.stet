// A double click or tap is one press. Stet keeps its second half from a button or a link that the
// first half put under the pointer. This keeps it from the rest: the same button, which might
// switch back, the dial, which would draw an arrow, and text, which would be selected.
import browser

const longest_gap = 500ms

// A finger doesn't come down in quite the same place twice.
const furthest_pixels = 40.0

// The latest click, if it was on a control and a second could still follow.
var first: MouseEvent? = none

// The pointer's latest coming down.
var latest_press = PointerEvent {}

// The button that the latest click was on, and the press that began it.
var clicked: (Element, PointerEvent)? = none

task drop_second_presses {
  document.on_click(click => hear(click), capture: true)
  document.on_pointerdown(press => if is_stray(press) { press.stop_propagation() }, capture: true)
  document.on_mousedown(press => if is_stray(press) { press.prevent_default() }, capture: true)
  await sleep(forever)
}

// The page passes on its own event, since the time on the browser's doesn't follow a page test's
// clock.
pub fn note(press: PointerEvent) { @latest_press = press }

fn hear(click: MouseEvent) {
  // A click that a key made is no half of a double one.
  if click.detail == 0 { return }
  remember(click)
  drop_if_repeated(click)
}

action remember(click: MouseEvent) {
  restart if running

  @first = if is_on_control(click) { click } else { none }
  await sleep(longest_gap)
  @first = none
}

// The dialog counts, since a click on its backdrop closes it.
fn is_on_control(event: MouseEvent) -> Bool {
  event.target?.as<Element>()?.matches("button, button *, a, dialog") == true
}

fn is_stray(press: MouseEvent) -> Bool {
  click = @first else return false
  not is_on_control(press)
    and (press.client_x - click.client_x).hypot(press.client_y - click.client_y) <= furthest_pixels
}

fn drop_if_repeated(click: MouseEvent) {
  previous = @clicked.take()
  button = click.target?.as<Element>()?.closest("button:not([data-counts-each-press])") else return
  @clicked = (button, @latest_press)
  (previous_button, previous_press) = previous else return

  // A browser counts a mouse's clicks, but may not count two taps that land a little apart.
  is_double = click.detail > 1 or @latest_press.touch or @latest_press.pen
  is_quick = @latest_press.time_stamp - previous_press.time_stamp <= F64(longest_gap.ms())
  if is_double and is_quick and button == previous_button { click.stop_propagation() }
}

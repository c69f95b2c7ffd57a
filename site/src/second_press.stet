// A double click or tap is one press. Stet keeps its second half from a button or a link that the
// first half put under the pointer. This keeps it from the rest: the same button, which might
// switch back, the dial, which would draw an arrow, and text, which would be selected.
//
// The page has to call `note_press`. A button whose quick presses should all count says so with the
// attribute `data-counts-each-press`.
import browser

const longest_gap = 500ms

// A finger doesn't come down in quite the same place twice.
const furthest_pixels = 40.0

// A click on a control, with the pointer's coming down that began it.
data Click { control: Element, event: MouseEvent, press: PointerEvent }

// This is what may be the first half of a double click. It's none if it missed every control.
var latest_click: Click? = none

var latest_press = PointerEvent {}

task drop_second_halves {
  document.on_click(event => hear_click(event), capture: true)
  document.on_pointerdown(event => if is_stray(event) { event.stop_propagation() }, capture: true)
  document.on_mousedown(event => if is_stray(event) { event.prevent_default() }, capture: true)
  await sleep(forever)
}

// The page passes on its own event, since the time on the browser's doesn't follow a page test's
// clock.
pub fn note_press(press: PointerEvent) { @latest_press = press }

fn hear_click(event: MouseEvent) {
  // A click that a key made is no half of a double one.
  if event.detail == 0 { return }

  previous = @latest_click.take()
  control = control_under(event) else return
  click = Click { control, event, press: @latest_press }
  if previous is some(first) and is_repeat(first, click) { event.stop_propagation() }
  @latest_click = click
  watch_for_strays()
}

// The dialog counts, since a click on its backdrop closes it.
fn control_under(event: MouseEvent) -> Element? {
  target = try event.target?.as<Element>()
  if target.matches("a, dialog") { target } else { target.closest("button") }
}

// Whether a click is the second half of a double one, on the same button. That goes by when the two
// presses began, however long each was held.
fn is_repeat(first: Click, second: Click) -> Bool {
  // A browser counts a mouse's clicks, but may not count two taps that land a little apart.
  is_double = second.event.detail > 1 or second.press.touch or second.press.pen
  is_double
    and second.press.time_stamp - first.press.time_stamp <= F64(longest_gap.ms())
    and second.control == first.control
    and second.control.matches("button:not([data-counts-each-press])")
}

// Whether a press that's just coming down is the second half of a double click, and on no control.
fn is_stray(event: MouseEvent) -> Bool {
  first = @latest_click?.event else return false
  watch_for_strays.running
    and control_under(event) is none
    and (event.client_x - first.client_x).hypot(event.client_y - first.client_y) <= furthest_pixels
}

// A stray press has to be stopped before `note_press` can give its time, so a timer stands in.
action watch_for_strays() {
  restart if running

  await sleep(longest_gap)
}

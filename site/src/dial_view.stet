// The dial on which the player draws their arrow.
import browser
import ./arrow { Arrow }
import ./dial_parts { ArrowMark, DialFace, dial_size, view_box }
import ./draft { Gesture }
import ./vector { Vector }

// Its children are drawn over the scale, and under the arrow.
pub view Dial(aim: Arrow, on.steer: Gesture, children: view()) {
  // Only one pointer drags at a time. If it's interrupted, the arrow goes back to how it was.
  var pointer: Int? = none

  fn grab(event: PointerEvent) {
    if event.button != 0 or @pointer is not none { return }
    @pointer = event.id
    on.steer(:grab(pointed_at(event)))
  }

  fn follow(event: PointerEvent) {
    if not is_held(event) { end_drag(event, :release) }
    if @pointer == event.id { on.steer(:follow(pointed_at(event))) }
  }

  fn end_drag(event: PointerEvent, ending: Gesture) {
    if @pointer != event.id { return }
    @pointer = none
    on.steer(ending)
  }

  fn nudge(event: KeyEvent) {
    (right, down) = key_direction(event.key) else return
    if event.alt or event.ctrl or event.meta { return }
    event.prevent_default()
    step: i8 = if event.shift { 1 } else { 5 }
    on.steer(:nudge(right * step, down * step))
  }

  <svg
    id="dial"
    class.dragging={@pointer is not none}
    viewBox={view_box}
    role="application"
    aria-label="Your arrow. Drag its tip, or move it with the arrow keys."
    tabindex="0"
    on.pointerdown={grab(event)}
    on.pointermove={follow(event)}
    on.pointerup={end_drag(event, :release)}
    on.pointercancel={end_drag(event, :abandon)}
    on.keydown={nudge(event)}
  >
    <DialFace/>
    children()
    <circle class="handle" class.waiting={aim == Vector {}} cx={aim.x} cy={aim.y} r="9"/>
    if aim == Vector {} {
      <text class="prompt" y="-26">"Which way, and how fast?"</text>
      <text class="prompt" y="34">"Drag out an arrow"</text>
    } else {
      <ArrowMark tip={aim} owner={:player}/>
    }
    <circle class="hub" r="2.5"/>
  </svg>
}

// No pointerup comes if a menu opens during a drag, so each move has to ask.
fn is_held(event: PointerEvent) -> Bool {
  browser.event_of(event.handle)?.as<MouseEvent>()?.buttons != 0
}

fn pointed_at(event: PointerEvent) -> Arrow {
  arrow.toward(Vector {
    x: from_middle(event.x, event.width),
    y: from_middle(event.y, event.height),
  })
}

// A pointer may be dragged far outside the dial.
fn from_middle(pixels: F64, size: F64) -> Int {
  ((pixels / size - 0.5) * F64(dial_size)).round().to_int_clamped(-100_000, 100_000)
}

table key_direction(key: Str) -> (i8, i8)? {
  "ArrowLeft"  => (-1, 0)
  "ArrowRight" => (1, 0)
  "ArrowUp"    => (0, -1)
  "ArrowDown"  => (0, 1)
  else         => none
}

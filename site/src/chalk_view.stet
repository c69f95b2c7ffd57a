// The player's own lines, as they're drawn on the dial and on the diagram.
import ./angle { Angle }
import ./arrow { Arrow }
import ./sheet { Place }
import ./slot { Slot }

// A line ends a little past the rim, so that one which only touches the rim can still be seen.
const reach = 104.0

// The line that would be chalked, before its speed is rounded.
pub view StudyLine(place: Place, slot: Slot, aim: Arrow) {
  <Chord
    class="study-line ink-{place}"
    across={slot.across}
    speed={F64(slot.reading(aim)) / F64(angle.unit_length)}
  />
}

// It's drawn level, moved up by its speed, and turned.
view Chord(across: Angle, speed: F64, ...path) {
  live end = half_chord(reach, speed).to_fixed(2)

  <path transform="rotate({across}) translate(0 {-speed})" d="M -{@end} 0 H {@end}" .../>
}

// Half the length of a line that passes `distance` from a circle's middle, inside that circle.
fn half_chord(radius: F64, distance: F64) -> F64 { (radius * radius - distance * distance).sqrt() }

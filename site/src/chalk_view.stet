// The player's own lines, as they're drawn on the dial and on the diagram.
import ./angle { Angle }
import ./arrow { Arrow }
import ./chalk { ChalkLine }
import ./point { Point, polar }
import ./sheet { Place, letter }
import ./slot { Slot }

// A line ends a little past the rim, so that one which only touches the rim can still be seen.
const reach = 104.0

// A letter is at most this wide, on the smallest dial.
const letter_room = 16.0

// These are the middles of the dial's own figures, "50" and "100 mm/s".
const figures: List<Point> = [
  Point { x: 50.0, y: -8.0 }, Point { x: 60.0, y: 8.0 }, Point { x: 75.0, y: 8.0 },
  Point { x: 90.0, y: 4.0 }, Point { x: -98.0 },
]

// `keep_off` has the points where something else would cover a letter.
pub view ChalkLines(lines: List<ChalkLine>, keep_off: List<Point> = []) {
  live spots = letter_spots(lines, figures + keep_off)

  for line in lines {
    <Chord class="chalk-line ink-{line.place}" across={line.across} speed={F64(line.speed)}/>
  }
  for i, line in lines {
    <text class="chalk-letter ink-{line.place}" x={@spots[i].x} y={@spots[i].y}>
      {letter(line.place)}
    </text>
  }
}

// Each letter goes on its line, as near to an end as there's room for it.
fn letter_spots(lines: [ChalkLine], taken: [Point]) -> List<Point> {
  var spots = List<Point>()
  for line in lines {
    (across, speed) = (F64(line.across), F64(line.speed))
    end = half_chord(max(90.0, speed.abs() + 4.0), speed)
    choices = [-1.0, 1.0, -0.75, 0.75, -0.5, 0.5, -0.25, 0.25, 0.0].map(
      share => polar(across, speed) + polar(across + 90.0, share * end)
    )
    roomiest = choices.max_by(spot => min(room_at(spot, taken), room_at(spot, spots)))
    spots.push(roomiest else panic("there are nine choices"))
  }

  spots
}

fn room_at(spot: Point, others: [Point]) -> F64 {
  var room = letter_room
  for other in others { room = min(room, (spot - other).length()) }
  room
}

// The line that would be chalked, before its speed is rounded.
pub view StudyLine(place: Place, slot: Slot, aim: Arrow) {
  <Chord
    class="study-line ink-{place}"
    across={slot.across}
    speed={F64(slot.reading(aim)) / F64(angle.unit_length)}
  />
}

// It's drawn level, moved up by its speed, and turned.
view Chord(across: Angle, speed: F64, ...path) {
  live end = half_chord(reach, speed).to_fixed(2)

  <path transform="rotate({across}) translate(0 {-speed})" d="M -{@end} 0 H {@end}" .../>
}

// Half the length of a line that passes `distance` from a circle's middle, inside that circle.
fn half_chord(radius: F64, distance: F64) -> F64 { (radius * radius - distance * distance).sqrt() }

// The dial again, showing what each slot allowed and what it suggested.
import ./angle
import ./arrow { Arrow, top_speed }
import ./dial_parts { ArrowMark, DialFace, view_box }
import ./narrowing { tolerance }
import ./point { Point }
import ./puzzle { Puzzle }
import ./sheet { Place }
import ./tag_view { Tag }

// `places` are the slots to draw, in the order that they were opened. The last is picked out.
pub view Diagram(puzzle: Puzzle, places: List<Place>, answer: Arrow, culprit: Place?) {
  <svg
    viewBox={view_box}
    role="img"
    aria-label="Each slot allows a band of arrows, and the bands cross at the true one."
  >
    <clipPath id="disc"><circle r={top_speed}/></clipPath>
    <DialFace/>
    <g clip-path="url(#disc)">
      <g class="ruled-out">
        for place in places { <RuledOut puzzle={puzzle} place={place}/> }
      </g>
      for place in places {
        <Band puzzle={puzzle} place={place} is_latest={place == places.last()}/>
      }
    </g>
    for place in places {
      <path class="suggestion ink-{place}" d="M 0 0 L {Point.of(puzzle.suggestion(place)).svg()}"/>
    }
    if culprit is some(place) and places.has(place) {
      <Lure place={place} from={Point.of(answer)} to={Point.of(puzzle.suggestion(place))}/>
    }
    for place in places {
      <Tag place={place} at={Point.of(puzzle.suggestion(place))} scale={0.45}/>
    }
    <ArrowMark tip={puzzle.motion} owner={:truth}/>
    <ArrowMark tip={answer} owner={:player}/>
    <circle class="hub" r="2.5"/>
  </svg>
}

// A band lies along its slot's stripes. It's drawn level, this far up the dial, and then turned.
fn band_height(puzzle: Puzzle, place: Place) -> F64 {
  F64(puzzle.slots[place].reading(puzzle.motion)) / F64(angle.unit_length)
}

fn band_placement(puzzle: Puzzle, place: Place) -> Text {
  "rotate({puzzle.slots[place].across}) translate(0 {-band_height(puzzle, place)})"
}

view Band(puzzle: Puzzle, place: Place, is_latest: Bool) {
  <g class="band ink-{place}" class.latest={is_latest} transform={band_placement(puzzle, place)}>
    <rect x={-top_speed} y={-tolerance} width={2 * top_speed} height={2 * tolerance}/>
    <path d="M {-top_speed} 0 H {top_speed}"/>
  </g>
}

// This shades both sides of a band, so only what every slot allows stays white.
view RuledOut(puzzle: Puzzle, place: Place) {
  <g transform={band_placement(puzzle, place)}>
    for top in [-tolerance - 2 * top_speed, tolerance] {
      <rect x={-top_speed} y={top} width={2 * top_speed} height={2 * top_speed}/>
    }
  </g>
}

// A thread from the player's arrow to the suggestion that drew it.
view Lure(place: Place, from: Point, to: Point) {
  <g class="lure ink-{place}">
    <path d="M {from.svg()} L {to.svg()}"/>
    <circle cx={to.x} cy={to.y} r="10"/>
  </g>
}

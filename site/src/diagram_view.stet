// The dial again, showing what each slot allowed and what it suggested.
import ./angle
import ./arrow { Arrow, top_speed }
import ./blame { Culprit }
import ./chalk { ChalkLine }
import ./chalk_view { ChalkLines }
import ./dial_parts { ArrowMark, ArrowOutline, DialFace, view_box }
import ./narrowing { tolerance }
import ./point { Point, polar }
import ./puzzle { Puzzle }
import ./sheet { Place }
import ./tag_view { Tag }

// From a tag's middle to just past its edge.
const tag_reach = 9.0

// `places` are the slots to draw, in the order that they were opened. `lines` has all of the chalk,
// which appears with its slots.
pub view Diagram(
  puzzle: Puzzle,
  places: List<Place>,
  lines: List<ChalkLine>,
  answer: Arrow,
  culprit: Culprit?,
) {
  live tags = places.map(place => tag_spot(puzzle, places, place))
  live landmarks = [Point.of(puzzle.motion), Point.of(answer)] + @tags

  <svg
    viewBox={view_box}
    role="img"
    aria-label="Each slot allows a band of arrows, and the bands cross at the true one."
  >
    <clipPath id="disc"><circle r={top_speed}/></clipPath>
    <mask id="still-possible">
      <circle r={top_speed} fill="white"/>
      for place in places { <RuledOut puzzle={puzzle} place={place}/> }
    </mask>
    <DialFace>
      <circle class="ruled-out" r={top_speed}/>
      <g clip-path="url(#disc)">
        for place in places { <Band puzzle={puzzle} place={place}/> }
        <circle class="possible" r={top_speed} mask="url(#still-possible)"/>
        for place in places { <BandEdges puzzle={puzzle} place={place}/> }
      </g>
    </DialFace>
    <ChalkLines lines={lines.filter(line => places.has(line.place))} keep_off={@landmarks}/>
    for place in places {
      <path class="suggestion ink-{place}" d="M 0 0 L {Point.of(puzzle.suggestion(place)).svg()}"/>
    }
    if culprit is some(Culprit { place, reason }) and places.has(place) {
      match reason {
        :drew(_) | :drew_past => {
          <Lure
            place={place}
            from={Point.of(answer)}
            to={Point.of(puzzle.suggestion(place))}
            tag={tag_spot(puzzle, places, place)}
          />
        }
        :wrong_stripes => <Gap puzzle={puzzle} place={place} answer={answer}/>
      }
    }
    for i, place in places key place {
      <path
        class="leader ink-{place}"
        d="M {Point.of(puzzle.suggestion(place)).svg()} L {@tags[i].svg()}"
      />
    }
    for i, place in places key place { <Tag place={place} at={@tags[i]} scale={0.55}/> }
    <ArrowMark tip={puzzle.motion} owner={:truth}/>
    <ArrowMark tip={answer} owner={:player}/>
    <circle class="hub" r="2.5"/>
    if not places.is_empty() {
      <Clearing truth={puzzle.motion} answer={answer} is_whole_band={places.size == 1}/>
    }
  </svg>
}

// The area that still fits is painted again, over everything else, and the arrows are traced on it.
// One slot leaves its whole band, which is too long to be hidden, and may hold all of a chalked
// line. So that's only washed over.
view Clearing(truth: Arrow, answer: Arrow, is_whole_band: Bool) {
  <g class="clearing" class.wash={is_whole_band} mask="url(#still-possible)">
    <circle r={top_speed}/>
    <ArrowOutline tip={truth} owner={:truth}/>
    <ArrowOutline tip={answer} owner={:player}/>
  </g>
}

// A tag marks its slot's suggestion, or goes on past that until it's off the area that still fits.
fn tag_spot(puzzle: Puzzle, places: [Place], place: Place) -> Point {
  var spot = Point.of(puzzle.suggestion(place))
  step = polar(spot.bearing(), 0.5)
  while spot.length() < F64(top_speed) + tag_reach
      and places.all(other => is_tag_on_band(puzzle, other, spot)) {
    spot += step
  }

  spot
}

fn is_tag_on_band(puzzle: Puzzle, place: Place, spot: Point) -> Bool {
  off_line = (spot - Point.of(puzzle.motion)).dot(polar(F64(puzzle.slots[place].across), 1.0))
  off_line.abs() < on_dial(tolerance(puzzle, place)) + tag_reach
}

// A band lies along its slot's stripes. It's drawn level, moved up by the slot's reading, and
// turned.
fn band_placement(puzzle: Puzzle, place: Place) -> Text {
  slot = puzzle.slots[place]
  "rotate({slot.across}) translate(0 {-on_dial(slot.reading(puzzle.motion))})"
}

fn on_dial(reading: Int) -> F64 { F64(reading) / F64(angle.unit_length) }

view Band(puzzle: Puzzle, place: Place) {
  live reach = on_dial(tolerance(puzzle, place))

  <g class="band ink-{place}" transform={band_placement(puzzle, place)}>
    <rect x={-top_speed} y={-@reach} width={2 * top_speed} height={2.0 * @reach}/>
  </g>
}

view BandEdges(puzzle: Puzzle, place: Place) {
  live reach = on_dial(tolerance(puzzle, place))

  <path
    class="edges ink-{place}"
    transform={band_placement(puzzle, place)}
    d="M {-top_speed} {-@reach} H {top_speed} M {-top_speed} {@reach} H {top_speed}"
  />
}

// This blacks out both sides of a band in the mask, so only what every slot allows stays white.
view RuledOut(puzzle: Puzzle, place: Place) {
  live reach = on_dial(tolerance(puzzle, place))

  <g class="blackout" fill="black" transform={band_placement(puzzle, place)}>
    for i, top in [-@reach - F64(2 * top_speed), @reach] key i {
      <rect x={-top_speed} y={top} width={2 * top_speed} height={2 * top_speed}/>
    }
  </g>
}

// A thread from the player's arrow to the suggestion that drew it, and a ring round its tag.
view Lure(place: Place, from: Point, to: Point, tag: Point) {
  <g class="lure ink-{place}">
    <path d="M {from.svg()} L {to.svg()}"/>
    <circle cx={tag.x} cy={tag.y} r="10"/>
  </g>
}

// A slot's line runs down the middle of its band, and the gap goes square to it from the player's
// arrow. The line isn't cropped to the disc, since they may meet outside it.
view Gap(puzzle: Puzzle, place: Place, answer: Arrow) {
  live slot = puzzle.slots[place]
  live shortfall = on_dial(@slot.reading(puzzle.motion.minus(answer)))
  live foot = Point.of(answer) + polar(F64(@slot.across), @shortfall)

  <g class="gap ink-{place}">
    <path
      class="line"
      transform={band_placement(puzzle, place)}
      d="M {-top_speed} 0 H {top_speed}"
    />
    <path class="span" d="M {Point.of(answer).svg()} L {@foot.svg()}"/>
  </g>
}

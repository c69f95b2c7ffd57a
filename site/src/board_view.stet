// The board, with its slots and the shutters behind them.
import ./angle { Angle }
import ./point { Point, polar }
import ./round { Round }
import ./sheet { Place, board_size, place_count }
import ./slot { Slot }
import ./tag_view { Tag }

const shutter_size = 150
const light_spacing = 60.0

// `drift` is how far the player's arrow has carried the lights, if they've drawn one.
pub view Board(round: Round, is_down: Bool, drift: Point?, studied: Place?) {
  live outlines = List.filled_by(place_count, place => outline(round.puzzle.slots[place], place))
  live face = "M 0 0 H {board_size} V {board_size} H 0 Z {@outlines.join(" ")}"

  <Paints/>
  for place in 0..place_count {
    <Shutter place={place} is_open={is_down and round.is_open(place)}/>
  }
  <path class="face" fill="url(#paint)" fill-rule="evenodd" d={@face}/>
  if drift is some(moved) {
    if studied is some(place) {
      <Bars face={@face} drift={moved} across={round.puzzle.slots[place].across}/>
    } else {
      <Lights face={@face} drift={moved}/>
    }
  }
  <rect class="pinstripe" x="10" y="10" width={board_size - 20} height={board_size - 20} rx="6"/>
  for place in 0..place_count {
    <g class="slot ink-{place}" class.open={round.is_open(place)} class.studied={studied == place}>
      <path class="rim" d={@outlines[place]}/>
      <Tag
        place={place}
        at={Point.of(sheet.patch_corner(place)) + 34.0}
        is_dim={not round.is_open(place)}
      />
    </g>
  }
}

// While the board is down, what's behind it is drawn only in the open slots. Covering the rest
// isn't enough, since the board's edge may fall partway across one of the screen's pixels.
pub view BehindBoard(round: Round, is_down: Bool, children: view()) {
  live openings = round.open_places().map(place => outline(round.puzzle.slots[place], place))

  <clipPath id="openings"><path d={@openings.join(" ")}/></clipPath>
  <g clip-path={if is_down { "url(#openings)" } else { "none" }}>
    children()
  </g>
}

// A strip with semicircular ends, which lies along the slot's heading.
fn outline(slot: Slot, place: Place) -> Text {
  radius = F64(sheet.slot_width(slot.shape())) / 2.0
  along = polar(F64(slot.heading()), F64(sheet.slot_length(slot.shape())) / 2.0 - radius)
  aside = polar(F64(slot.heading() + 90), radius)
  centre = Point.of(sheet.slot_centre(place))
  (front, back) = (centre + along, centre - along)
  arc = "A {radius} {radius} 0 0 1"
  "M {(front - aside).svg()} {arc} {(front + aside).svg()} "
    + "L {(back + aside).svg()} {arc} {(back - aside).svg()} Z"
}

// The lights show the arrow's speed at the sheet's own scale. They stay off the stripes, since dots
// there would drag the stripes along with them and spoil the illusion.
view Lights(face: Str, drift: Point) {
  <pattern
    id="lights"
    width={light_spacing}
    height={light_spacing}
    patternUnits="userSpaceOnUse"
    patternTransform="translate({drift.wrapped(light_spacing).svg()})"
  >
    <circle class="glint" cx="12" cy="14" r="2.6"/>
    <circle class="glint" cx="42" cy="44" r="1.8"/>
  </pattern>
  <path class="lights" fill="url(#lights)" fill-rule="evenodd" d={face}/>
}

// A bar is a light that's drawn out along the stripes, so it only shows the drift across them. The
// bars aren't spaced like the stripes or timed by the sheet, since either would hint at the answer.
view Bars(face: Str, drift: Point, across: Angle) {
  live advance = drift.dot(polar(F64(across), 1.0))

  <pattern
    id="bars"
    width={light_spacing}
    height={light_spacing}
    patternUnits="userSpaceOnUse"
    patternTransform="rotate({across}) translate(0 {(-@advance).floor_mod(light_spacing).to_fixed(2)})"
  >
    <rect class="bar" y="28" width={light_spacing} height="4"/>
  </pattern>
  <path class="bars" fill="url(#bars)" fill-rule="evenodd" d={face}/>
}

view Shutter(place: Place, is_open: Bool) {
  live centre = sheet.slot_centre(place)

  <rect
    class="shutter"
    class.open={is_open}
    fill="url(#slats)"
    x={@centre.x - shutter_size / 2}
    y={@centre.y - shutter_size / 2}
    width={shutter_size}
    height={shutter_size}
  />
}

view Paints() {
  <defs>
    <radialGradient id="paint" cx="0.5" cy="0.3" r="0.85">
      <stop offset="0" stop-color="#1f4a42"/>
      <stop offset="1" stop-color="#112c29"/>
    </radialGradient>
    <pattern id="slats" width="10" height="10" patternUnits="userSpaceOnUse">
      <rect width="10" height="10" fill="#0f2422"/>
      <rect width="10" height="1.5" fill="#1a3833"/>
    </pattern>
  </defs>
}

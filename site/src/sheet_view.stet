// The striped sheet, drawn as one rigid piece.
import ./point { Point }
import ./puzzle { Puzzle }
import ./sheet { Place, board_size, patch_size, place_count }
import ./tag_view { Tag }
import ./vector { Vector }

// The patchwork repeats, and four copies of it cover the window wherever it has slid to.
pub view Sheet(puzzle: Puzzle, offset: Vector, has_tags: Bool) {
  live shift = (Point.of(offset) / F64(sheet.microns_per_mm)).wrapped(F64(board_size))

  <g class="sheet" transform="translate({@shift.svg()})">
    for top in [-board_size, 0] {
      for left in [-board_size, 0] {
        <g transform="translate({left} {top})">
          for place in 0..place_count {
            <Patch puzzle={puzzle} place={place} has_tag={has_tags}/>
          }
        </g>
      }
    }
  </g>
}

// The stripes are the dashes of one very wide line, which the inner <svg> crops to a square.
view Patch(puzzle: Puzzle, place: Place, has_tag: Bool) {
  live corner = sheet.patch_corner(place)
  live slot = puzzle.slots[place]

  <svg class="patch ink-{place}" x={@corner.x} y={@corner.y} width={patch_size} height={patch_size}>
    <rect class="cloth" width={patch_size} height={patch_size}/>
    <path
      class="stripes"
      d="M 0 {-patch_size} V {patch_size}"
      transform="translate({patch_size / 2} {patch_size / 2}) rotate({@slot.across})"
      stroke-width={2 * patch_size}
      stroke-dasharray={sheet.stripe_period(@slot, puzzle.motion) / 2.0}
    />
    <rect class="seam" width={patch_size} height={patch_size} stroke-width={sheet.seam_width}/>
    <rect class="stitches" width={patch_size} height={patch_size}/>
    if has_tag { <Tag place={place} at={Point { x: 34.0, y: 34.0 }}/> }
  </svg>
}

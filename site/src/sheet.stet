// The sheet is a three by three patchwork, with one patch behind each of the board's slots.
//
// A sheet that slid for ever would bring a seam past every slot. So while the board is down, it
// slides one short stroke and snaps back. Each patch's stripes are printed at a width that goes
// into the stroke a whole number of times, which makes the snap invisible.
import ./arrow { Arrow }
import ./slot { Shape, Slot }
import ./vector { Vector }

pub const columns = 3
pub const place_count = 9

// These are in millimetres, which are also the units of the drawing.
pub const patch_size = 200
pub const board_size = 600
pub const seam_width = 8
const stroke = 48
const ideal_period = 22.0

// The sheet's position is finer than that, and is measured in microns.
pub const microns_per_mm = 1000

pub const slowest = 35
pub const fastest = 80

// Places are numbered in reading order.
pub type Place = Int where 0 <= it < place_count

pub type Motion = Arrow where slowest * slowest <= it.dot(it) <= fastest * fastest

pub fn letter(place: Place) -> Str { "ABCDEFGHI"[place..place + 1] }

// The top left corner of a place's patch, when the sheet is in the middle of its stroke.
pub fn patch_corner(place: Place) -> Vector {
  Vector { x: place % columns * patch_size, y: place / columns * patch_size }
}

pub fn slot_centre(place: Place) -> Vector {
  corner = patch_corner(place)
  Vector { x: corner.x + patch_size / 2, y: corner.y + patch_size / 2 }
}

// A slot is a strip with semicircular ends, so no part of it is further from its centre than half
// of its length.
pub table slot_length(shape: Shape) -> Int {
  :round => 116
  :long  => 142
}

pub table slot_width(shape: Shape) -> Int {
  :round => 116
  :long  => 42
}

// How long the sheet takes to slide one stroke.
pub fn stroke_ms(motion: Motion) -> Int {
  claim result > 0
  claim (result + 1) * max(motion.x.abs(), motion.y.abs()) > stroke * microns_per_mm
  claim result * motion.x.abs() <= stroke * microns_per_mm
  claim result * motion.y.abs() <= stroke * microns_per_mm

  stroke * microns_per_mm / max(motion.x.abs(), motion.y.abs())
}

// How far the sheet is from the middle of its stroke, in microns, this long after the stroke began.
pub fn offset(motion: Motion, elapsed_ms: Int) -> Vector {
  duration = stroke_ms(motion)
  Vector {
    x: offset_along(motion.x, elapsed_ms, duration),
    y: offset_along(motion.y, elapsed_ms, duration),
  }
}

fn offset_along(speed: Int, elapsed_ms: Int, duration: Int) -> Int {
  claim if 0 <= elapsed_ms < duration { 2 * result.abs() <= duration * speed.abs() }

  speed * (elapsed_ms - duration / 2)
}

// The width of a dark stripe and a light one together, in millimetres.
pub fn stripe_period(slot: Slot, motion: Motion) -> F64 {
  advance = F64(slot.reading(motion) * stroke_ms(motion)) / 1_000_000.0
  advance / max((advance / ideal_period).round(), 1.0)
}

// Whether all of a slot lies over its own patch, clear of the seams. Stripes only end at a seam.
pub spec fn hides_edges(place: Place, shape: Shape, offset: Vector) -> Bool {
  (centre, corner) = (slot_centre(place), patch_corner(place))
  reach = slot_length(shape) / 2
  is_between_seams(centre.x - reach, centre.x + reach, corner.x, offset.x)
    and is_between_seams(centre.y - reach, centre.y + reach, corner.y, offset.y)
}

spec fn is_between_seams(from: Int, to: Int, patch_start: Int, offset: Int) -> Bool {
  (patch_start + seam_width / 2) * microns_per_mm + offset < from * microns_per_mm
    and to * microns_per_mm < (patch_start + patch_size - seam_width / 2) * microns_per_mm + offset
}

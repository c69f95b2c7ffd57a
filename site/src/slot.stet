// What one slot shows of the sheet's motion, and what it makes of it.
import ./angle { Angle }
import ./vector { Vector }

// Two sets of stripes are clearly different if they cross at this many degrees or more.
pub const clear_difference = 40

pub type Shape = round | long

// Stripes seem to run along a long slot, as they run up a barber's pole. Its lean is how many
// degrees it's turned from square to its stripes. A slot with no lean is cut round.
pub type Lean = Int where -60 <= it <= 60 and it % 10 == 0

// `across` is the direction that's square to the stripes, on the side that they advance toward.
pub data Slot { across: Angle, lean: Lean = 0 }

pub fn Slot.shape(self) -> Shape {
  if @lean == 0 { :round } else { :long }
}

// The direction that the stripes seem to move in.
pub fn Slot.heading(self) -> Angle { angle.turn(@across, @lean) }

// How fast a motion carries the stripes across themselves, in thousandths of a millimetre a second.
// Movement along the stripes leaves no trace, so this is all that the slot shows of the motion.
pub fn Slot.reading(self, motion: Vector) -> Int { angle.unit(@across).dot(motion) }

// The reading in whole millimetres a second. It's negative if the stripes would go backward.
pub fn Slot.stripe_speed(self, motion: Vector) -> Int {
  // Stripes never outrun what moves them, forward or backward.
  claim result.abs() <= motion.length()

  // Short of that, it's the nearest whole number, and a half goes away from zero.
  spec square = angle.unit(@across)
  spec exact = square.x * motion.x + square.y * motion.y
  claim if exact.abs() < 1000 * motion.length() + 500 {
    (1000 * result - exact).abs() < 500
      or (1000 * result - exact).abs() == 500 and (1000 * result).abs() > exact.abs()
  } else {
    result == if exact < 0 { -motion.length() } else { motion.length() }
  }

  // Some of the table's unit vectors are a little too long, which can tip the rounding up.
  size = min(nearest(@reading(motion).abs(), angle.unit_length), motion.length())
  if @reading(motion) < 0 { -size } else { size }
}

// Whether the stripes advance at a third of the sheet's speed or more. Their width follows their
// speed, so this also keeps them wide enough to see.
pub fn Slot.advances_clearly(self, motion: Vector) -> Bool {
  spec square = angle.unit(@across)
  claim result == (3 * (square.x * motion.x + square.y * motion.y) >= 1000 * motion.length())

  3 * @reading(motion) >= motion.length() * angle.unit_length
}

// The motion that the slot suggests: the one along its heading that gives the same reading.
pub fn Slot.suggestion(self, motion: Vector) -> Vector {
  // It's off that heading and that reading only by its rounding, which is under 0.71 mm/s.
  spec along = angle.unit((@across + @lean).floor_mod(360))
  spec square = angle.unit(@across)
  claim (along.x * result.y - along.y * result.x).abs() < 710
  claim (square.x * (result.x - motion.x) + square.y * (result.y - motion.y)).abs() < 710

  heading = angle.unit(@heading())
  (wanted, given) = (@reading(motion), @reading(heading))
  tip = Vector { x: nearest(heading.x * wanted, given), y: nearest(heading.y * wanted, given) }
  proof heading_advances(self)
  proof rounding_is_slight(tip, heading, angle.unit(@across), wanted, given)
  tip
}

// The speed that's printed for the suggestion. A round slot suggests just what its stripes do, so
// the length of its rounded tip, which can be 1 off their speed, isn't used.
pub fn Slot.suggested_speed(self, motion: Vector) -> Int {
  // A round slot is as fast as its stripes, which never outrun the sheet.
  claim if @lean == 0 { result == @stripe_speed(motion) }
  claim if @lean != 0 { result == @suggestion(motion).length() }

  match @shape() {
    :round => @stripe_speed(motion)
    :long => @suggestion(motion).length()
  }
}

fn nearest(numerator: Int, denominator: Int) -> Int {
  claim if denominator > 0 { 2 * (result * denominator - numerator).abs() <= denominator }

  (2 * numerator + denominator).floor_div(2 * denominator)
}

pub fn are_clearly_different(a: Slot, b: Slot) -> Bool {
  claim result == (40 <= (a.across - b.across).floor_mod(180) <= 140)

  angle.between_lines(a.across, b.across) >= clear_difference
}

// No two motions look the same through a pair of slots whose stripes are clearly different.
pub proof fn two_slots_fix_the_motion(a: Slot, b: Slot, motion: Vector, other: Vector) {
  require are_clearly_different(a, b)
  require a.reading(motion) == a.reading(other) and b.reading(motion) == b.reading(other)
  claim motion == other
}

proof fn heading_advances(slot: Slot) { claim slot.reading(angle.unit(slot.heading())) > 0 }

// `x` and `y` are what rounding added to the tip, times `given`.
proof fn rounding_is_slight(tip: Vector, heading: Vector, across: Vector, wanted: Int, given: Int) {
  (x, y) = (tip.x * given - heading.x * wanted, tip.y * given - heading.y * wanted)

  require given == across.x * heading.x + across.y * heading.y and given > 0
  require 2 * x.abs() <= given and 2 * y.abs() <= given

  claim 2 * (heading.x * tip.y - heading.y * tip.x).abs() <= heading.x.abs() + heading.y.abs()
  claim 2 * (across.x * tip.x + across.y * tip.y - wanted).abs() <= across.x.abs() + across.y.abs()

  mix_of_halves(heading.x * tip.y - heading.y * tip.x, heading.x, y, -heading.y, x, given)
  mix_of_halves(across.x * tip.x + across.y * tip.y - wanted, across.x, x, across.y, y, given)
}

// If x / whole and y / whole are at most a half, a mix of them is at most half of its weights.
proof fn mix_of_halves(mix: Int, a: Int, x: Int, b: Int, y: Int, whole: Int) {
  require whole > 0 and 2 * x.abs() <= whole and 2 * y.abs() <= whole
  require mix * whole == a * x + b * y
  claim 2 * mix.abs() <= a.abs() + b.abs()

  // Each part is at most half of its own weight.
  prove 2 * (a * x).abs() <= a.abs() * whole and 2 * (b * y).abs() <= b.abs() * whole
}

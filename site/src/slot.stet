// What one slot shows of the sheet's motion, and what it makes of it.
import ./angle { Angle }
import ./vector { Vector }

// Two sets of stripes are clearly different if they cross at this many degrees or more.
pub const clear_difference = 40

pub type Shape = round | long

// Stripes seem to run along a long slot, as they run up a barber's pole. Its lean is how many
// degrees it's turned from square to its stripes. A slot with no lean is cut round.
pub type Lean = Int where -60 <= it <= 60 and it % 10 == 0

// `across` is the direction that's square to the stripes, on the side that they advance toward.
pub data Slot { across: Angle, lean: Lean = 0 }

pub fn Slot.shape(self) -> Shape {
  if @lean == 0 { :round } else { :long }
}

// The direction that the stripes seem to move in.
pub fn Slot.heading(self) -> Angle { angle.turn(@across, @lean) }

// How fast a motion carries the stripes across themselves, in thousandths of a millimetre a second.
// Movement along the stripes leaves no trace, so this is all that the slot shows of the motion.
pub fn Slot.reading(self, motion: Vector) -> Int { angle.unit(@across).dot(motion) }

// The motion that the slot suggests: the one along its heading that gives the same reading.
pub fn Slot.suggestion(self, motion: Vector) -> Vector {
  heading = angle.unit(@heading())
  (wanted, given) = (@reading(motion), @reading(heading))
  Vector { x: nearest(heading.x * wanted, given), y: nearest(heading.y * wanted, given) }
}

fn nearest(numerator: Int, denominator: Int) -> Int {
  (2 * numerator + denominator).floor_div(2 * denominator)
}

pub fn are_clearly_different(a: Slot, b: Slot) -> Bool {
  angle.between_lines(a.across, b.across) >= clear_difference
}

// No two motions look the same through a pair of slots whose stripes are clearly different.
pub proof fn two_slots_fix_the_motion(a: Slot, b: Slot, motion: Vector, other: Vector) {
  require are_clearly_different(a, b)
  require a.reading(motion) == a.reading(other) and b.reading(motion) == b.reading(other)
  claim motion == other
}

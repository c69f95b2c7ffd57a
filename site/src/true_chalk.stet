// The proof that chalking the truth is enough. Nothing here is part of the page.
//
// A true line misses the motion only by its rounding, and the best arrow fits the lines at least as
// well as the motion does. So the step from the motion to that arrow hardly changes any two lines'
// speeds. Two of the lines cross at 40° or more, so that step is too short to lose a point.
import ./angle { Angle, squared_unit_limit }
import ./arrow { Arrow }
import ./chalk { ChalkLine, best_fit, error, squares }
import ./round { Round, aim_points }
import ./sheet { Motion, Place, fastest, place_count }
import ./slot { Slot }
import ./vector { Vector, is_rounded_length }

// Like `error`, the next three are in thousandths of a mm/s, or the squares of those.

// A true line passes within this of the motion: 525. It's furthest where its speed is held down to
// the sheet's, which may be a half more than `fastest` and is read by too long a unit vector.
const line_slack = ((2 * fastest + 1).pow(2) * squared_unit_limit / 4).isqrt() + 1 - 1000 * fastest

// The most that the motion's `squares` come to, with a true line for every slot.
const most_squares = place_count * line_slack * line_slack

// The most that the step can change two lines' speeds, squared and added. On those two, the arrow's
// errors have a length of up to 1,575, and the motion's up to 743.
const most_change = (most_squares.isqrt() + (2 * line_slack * line_slack).isqrt() + 1).pow(2)

// The least cross product of two unit vectors that are 40° apart or more. It's a little under
// 1,000,000 × sin 40°, to allow for their rounding.
const least_cross = 640_000

// The proof weighs the step by this. Any number would give a bound on the step, but it's tightest
// near 1,000,000 × (1 − cos 40°).
const weight = 230_000

// That bound, on the step's squared length in mm/s: 23.
const step_bound =
  2 * (squared_unit_limit - weight) * most_change / (least_cross.pow(2) - weight.pow(2))

// A step with up to this squared length is under 4.5 mm/s, so it's rounded to a miss that earns 10.
const harmless_step = 20

expect line_slack == 525 and step_bound == 23

// Whoever chalks the opening slots, and any others, at their real whole speeds can aim for a 10.
pub proof fn true_chalk_earns_ten(round: Round) {
  require every place in round.puzzle.opening { round.chalked_speed(place) is not none }
  require every place: Place {
    round.chalked_speed(place) is none
      or round.chalked_speed(place) == round.puzzle.slots[place].stripe_speed(round.puzzle.motion)
  }

  claim best_fit(round.chalk_lines()) is some(aim) and aim_points(round.miss(aim)) == 10
  claim round.chalk_points() == 10

  (lines, motion) = (round.chalk_lines(), round.puzzle.motion)
  prove every line in lines { error(line, motion).abs() <= line_slack } by {
    true_line_is_near(round.puzzle.slots[line.place], motion)
  }

  // Two of the opening slots have clearly different stripes, and both are chalked.
  prove any a in 0..lines.size {
    any b in 0..lines.size {
      40 <= (lines[a].across - lines[b].across).floor_mod(180) <= 140
    }
  }

  best = best_fit(lines) else return

  // The motion is one of the arrows that `best_fit` chose among.
  prove squares(lines, best) <= squares(lines, motion)
  prove every a in 0..lines.size {
    every b in 0..lines.size {
      not (40 <= (lines[a].across - lines[b].across).floor_mod(180) <= 140) or round.miss(best) < 5
    }
  } by {
    if 40 <= (lines[a].across - lines[b].across).floor_mod(180) <= 140 {
      good_fit_is_near(lines, a, b, motion, best)
    }
  }
}

// A line at its stripes' real whole speed passes close to the motion.
proof fn true_line_is_near(slot: Slot, motion: Motion) {
  claim (slot.reading(motion) - 1000 * slot.stripe_speed(motion)).abs() <= line_slack

  across = angle.unit(slot.across)
  reading_barely_outruns_sheet(across.x, across.y, motion.x, motion.y, motion.length())
}

// So holding a line down to the sheet's whole speed doesn't move it far. (a, b) is the stripes'
// direction, and (x, y) is the motion.
proof fn reading_barely_outruns_sheet(a: Int, b: Int, x: Int, y: Int, speed: Int) {
  require a * a + b * b < squared_unit_limit and x * x + y * y <= fastest * fastest
  require is_rounded_length(speed, x, y)
  claim (a * x + b * y).abs() <= 1000 * speed + line_slack

  lengths_limit_reading(a * x + b * y, a * y - b * x, a * a + b * b, x * x + y * y, speed)
}

// A dot product is no more than the two lengths multiplied. `unit` and `motion` are their squares,
// named so that the prover doesn't multiply them out.
proof fn lengths_limit_reading(dot: Int, cross: Int, unit: Int, motion: Int, speed: Int) {
  require dot * dot + cross * cross == unit * motion and unit < squared_unit_limit
  require 0 <= speed <= fastest and 0 <= 4 * motion < (2 * speed + 1) * (2 * speed + 1)
  claim dot.abs() <= 1000 * speed + line_slack
}

// Say that the lines all pass close to a motion, and two of them cross at 40° or more. Then an
// arrow that fits them as well as that motion does is a harmless step from it.
proof fn good_fit_is_near(lines: [ChalkLine], a: Int, b: Int, motion: Arrow, arrow: Arrow) {
  (x, y) = (arrow.x - motion.x, arrow.y - motion.y)

  require lines.size <= place_count
    and every line in lines { error(line, motion).abs() <= line_slack }
  require 0 <= a < lines.size and 0 <= b < lines.size
  require 40 <= (lines[a].across - lines[b].across).floor_mod(180) <= 140
  require squares(lines, arrow) <= squares(lines, motion)

  claim x * x + y * y <= harmless_step

  // The motion's squares add up to little, so the arrow's do on those two lines.
  squares_are_small(lines, motion)
  two_squares_are_part(lines, a, b, arrow)
  differences_are_small(
    error(lines[a], arrow),
    error(lines[a], motion),
    error(lines[b], arrow),
    error(lines[b], motion),
  )
  crossing_pins_down(lines[a].across, lines[b].across, x, y)
}

proof fn squares_are_small(lines: [ChalkLine], motion: Vector) {
  require every line in lines { error(line, motion).abs() <= line_slack }
  claim squares(lines, motion) <= line_slack * line_slack * lines.size

  if lines.size > 0 { squares_are_small(lines[1..], motion) }
}

proof fn two_squares_are_part(lines: [ChalkLine], a: Int, b: Int, arrow: Vector) {
  require 0 <= a < lines.size and 0 <= b < lines.size and a != b
  claim error(lines[a], arrow) * error(lines[a], arrow)
      + error(lines[b], arrow) * error(lines[b], arrow)
    <= squares(lines, arrow)
}

// The arrow's errors on two lines differ from the motion's by no more than their two lengths added.
proof fn differences_are_small(a: Int, near_a: Int, b: Int, near_b: Int) {
  require a * a + b * b <= most_squares
    and near_a.abs() <= line_slack
    and near_b.abs() <= line_slack
  claim (a - near_a) * (a - near_a) + (b - near_b) * (b - near_b) <= most_change
}

// A step that hardly changes the speeds of two clearly different stripes is a short one.
proof fn crossing_pins_down(a: Angle, b: Angle, x: Int, y: Int) {
  (first, second) = (angle.unit(a), angle.unit(b))
  (along_first, along_second) = (first.x * x + first.y * y, second.x * x + second.y * y)

  require 40 <= (a - b).floor_mod(180) <= 140
  require along_first * along_first + along_second * along_second <= most_change

  claim x * x + y * y <= harmless_step

  prove (first.x * second.y - first.y * second.x).abs() >= least_cross
  crossing_limits_step(first.x, first.y, second.x, second.y, x, y)

  // No two squares add up to 21, 22 or 23.
  prove x * x + y * y <= step_bound
  prove x.abs() <= 4 and y.abs() <= 4
}

// The wider that two directions (a, b) and (c, d) cross, the less of a step (x, y) they can hide.
proof fn crossing_limits_step(a: Int, b: Int, c: Int, d: Int, x: Int, y: Int) {
  (first, second, cross) = (a * x + b * y, c * x + d * y, a * d - b * c)
  (lengths, along) = (a * a + b * b + c * c + d * d, first * first + second * second)

  require lengths <= 2 * squared_unit_limit and cross.abs() >= least_cross and along <= most_change

  claim x * x + y * y <= step_bound

  // These two make the identity that `identity_limits_step` starts from.
  (p, q) = (a * first + c * second - weight * x, b * first + d * second - weight * y)
  identity_limits_step(x * x + y * y, cross, p, q, lengths, along)
}

// Squares are never negative, so leaving out p's and q's bounds `step`, which is a squared length.
// The products are named so that the prover doesn't multiply them out.
proof fn identity_limits_step(step: Int, cross: Int, p: Int, q: Int, lengths: Int, along: Int) {
  require (cross * cross - weight * weight) * step + p * p + q * q == (lengths - 2 * weight) * along
  require lengths <= 2 * squared_unit_limit
    and cross.abs() >= least_cross
    and 0 <= along <= most_change
  claim step <= step_bound
}

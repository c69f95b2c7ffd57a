// The proof that chalking the truth is enough. Nothing here is part of the page.
import ./angle { Angle }
import ./arrow { Arrow }
import ./chalk { ChalkLine, best_fit, error, squares }
import ./round { Round, aim_points }
import ./sheet { Motion, Place }
import ./slot { Slot }
import ./vector { Vector, is_rounded_length }

// Whoever chalks the opening slots, and any others, at their real whole speeds can aim for a 10.
pub proof fn true_chalk_earns_ten(round: Round) {
  require every place in round.puzzle.opening { round.chalked_speed(place) is not none }
  require every place: Place {
    round.chalked_speed(place) is none
      or round.chalked_speed(place) == round.puzzle.slots[place].stripe_speed(round.puzzle.motion)
  }

  claim best_fit(round.chalk_lines()) is some(aim) and aim_points(round.miss(aim)) == 10
  claim round.chalk_points() == 10

  (lines, motion) = (round.chalk_lines(), round.puzzle.motion)
  prove every line in lines { error(line, motion).abs() <= 525 } by {
    true_line_is_near(round.puzzle.slots[line.place], motion)
  }

  prove any a in 0..lines.size {
    any b in 0..lines.size {
      40 <= (lines[a].across - lines[b].across).floor_mod(180) <= 140
    }
  }

  best = best_fit(lines) else return
  prove squares(lines, best) <= squares(lines, motion)
  prove every a in 0..lines.size {
    every b in 0..lines.size {
      not (40 <= (lines[a].across - lines[b].across).floor_mod(180) <= 140) or round.miss(best) < 5
    }
  } by {
    if 40 <= (lines[a].across - lines[b].across).floor_mod(180) <= 140 {
      good_fit_is_near(lines, a, b, motion, best)
    }
  }
}

// Rounding takes a line up to 0.5 mm/s from the motion, and keeping to the sheet's speed a bit
// more.
proof fn true_line_is_near(slot: Slot, motion: Motion) {
  claim (slot.reading(motion) - 1000 * slot.stripe_speed(motion)).abs() <= 525

  across = angle.unit(slot.across)
  reading_is_bounded(across.x, across.y, motion.x, motion.y, motion.length())
}

proof fn reading_is_bounded(a: Int, b: Int, x: Int, y: Int, speed: Int) {
  require a * a + b * b < 1_000_600 and x * x + y * y <= 80 * 80
  require is_rounded_length(speed, x, y)
  claim (a * x + b * y).abs() <= 1000 * speed + 525

  product_is_bounded(a * x + b * y, a * y - b * x, a * a + b * b, x * x + y * y, speed)
}

// `unit` and `motion` are squared lengths, named so that the prover doesn't multiply them out.
proof fn product_is_bounded(dot: Int, cross: Int, unit: Int, motion: Int, speed: Int) {
  require dot * dot + cross * cross == unit * motion and unit < 1_000_600
  require 0 <= speed <= 80 and 0 <= 4 * motion < (2 * speed + 1) * (2 * speed + 1)
  claim dot.abs() <= 1000 * speed + 525
}

// Say that at most nine lines each pass within 0.525 mm/s of a motion, and two of them cross at 40°
// or more. Then an arrow that fits them as well as that motion does is under 4.5 mm/s from it.
proof fn good_fit_is_near(lines: [ChalkLine], a: Int, b: Int, motion: Arrow, arrow: Arrow) {
  (x, y) = (arrow.x - motion.x, arrow.y - motion.y)

  require lines.size <= 9 and every line in lines { error(line, motion).abs() <= 525 }
  require 0 <= a < lines.size and 0 <= b < lines.size
  require 40 <= (lines[a].across - lines[b].across).floor_mod(180) <= 140
  require squares(lines, arrow) <= squares(lines, motion)

  claim x * x + y * y <= 20

  // The motion's squares add up to little, so the arrow's do on those two lines.
  squares_are_small(lines, motion)
  two_squares_are_part(lines, a, b, arrow)
  differences_are_small(
    error(lines[a], arrow),
    error(lines[a], motion),
    error(lines[b], arrow),
    error(lines[b], motion),
  )
  crossing_pins_down(lines[a].across, lines[b].across, x, y)
}

proof fn squares_are_small(lines: [ChalkLine], motion: Vector) {
  require every line in lines { error(line, motion).abs() <= 525 }
  claim squares(lines, motion) <= 275_625 * lines.size

  if lines.size > 0 { squares_are_small(lines[1..], motion) }
}

proof fn two_squares_are_part(lines: [ChalkLine], a: Int, b: Int, arrow: Vector) {
  require 0 <= a < lines.size and 0 <= b < lines.size and a != b
  claim error(lines[a], arrow) * error(lines[a], arrow)
      + error(lines[b], arrow) * error(lines[b], arrow)
    <= squares(lines, arrow)
}

// Two vectors of lengths up to 1,575 and 743 differ by less than 2,318.
proof fn differences_are_small(a: Int, near_a: Int, b: Int, near_b: Int) {
  require a * a + b * b <= 2_480_625 and near_a.abs() <= 525 and near_b.abs() <= 525
  claim (a - near_a) * (a - near_a) + (b - near_b) * (b - near_b) <= 5_375_000
}

// A step that hardly changes the speeds of two clearly different stripes is a short one.
proof fn crossing_pins_down(a: Angle, b: Angle, x: Int, y: Int) {
  (first, second) = (angle.unit(a), angle.unit(b))
  (along_first, along_second) = (first.x * x + first.y * y, second.x * x + second.y * y)

  require 40 <= (a - b).floor_mod(180) <= 140
  require along_first * along_first + along_second * along_second <= 5_375_000

  claim x * x + y * y <= 20

  prove (first.x * second.y - first.y * second.x).abs() >= 640_000
  length_is_bounded(first.x, first.y, second.x, second.y, x, y)

  // No two squares add up to 21, 22 or 23.
  prove x * x + y * y <= 23
  prove x.abs() <= 4 and y.abs() <= 4
}

// (a, b) and (c, d) are the two directions.
proof fn length_is_bounded(a: Int, b: Int, c: Int, d: Int, x: Int, y: Int) {
  (first, second, cross) = (a * x + b * y, c * x + d * y, a * d - b * c)
  (lengths, along) = (a * a + b * b + c * c + d * d, first * first + second * second)

  require lengths <= 2 * 1001 * 1001 and cross.abs() >= 640_000 and along <= 5_375_000

  claim x * x + y * y <= 23

  // Any number would do for 230,000, but the bound is tightest near 1,000,000 × (1 − cos 40°).
  (p, q) = (a * first + c * second - 230_000 * x, b * first + d * second - 230_000 * y)
  factor_is_bounded(x * x + y * y, cross, p, q, lengths, along)
}

// This is the last step, with the products named so that the prover doesn't multiply them out.
proof fn factor_is_bounded(factor: Int, cross: Int, p: Int, q: Int, lengths: Int, along: Int) {
  require (cross * cross - 230_000 * 230_000) * factor + p * p + q * q
    == (lengths - 460_000) * along
  require lengths <= 2 * 1001 * 1001 and cross.abs() >= 640_000 and 0 <= along <= 5_375_000
  claim factor <= 23
}

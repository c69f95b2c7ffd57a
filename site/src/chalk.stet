// The lines that the player has chalked, and the arrow that fits them best. Nothing here is given a
// puzzle, so nothing here can give its answer away.
import ./angle { Angle }
import ./arrow { Arrow, all_arrows }
import ./sheet { Place }
import ./vector { Vector }

// The arrows that would move a slot's stripes toward `across` at `speed`, in whole mm/s.
pub data ChalkLine { key place: Place, across: Angle, speed: Int }

// One line leaves a whole row of arrows to choose from.
pub fn can_aim_at(lines: [ChalkLine]) -> Bool { lines.size >= 2 }

// The board can't be lifted without an arrow, so this never picks the middle of the dial.
pub fn best_fit(lines: [ChalkLine]) -> Arrow? {
  claim (result is none) == (lines.size < 2)
  claim if result is some(best) {
    best != Vector {}
      and every other: Arrow { other == Vector {} or is_as_good(lines, best, other) }
  }

  if not can_aim_at(lines) { return none }
  arrows = all_arrows().filter(arrow => arrow != Vector {})
  prove arrows.has(Vector { x: 1 })
  arrows.min_by(arrow => (misfit(lines, arrow), arrow.dot(arrow), arrow.y, arrow.x))
}

fn misfit(lines: [ChalkLine], arrow: Arrow) -> Int {
  claim result == squares(lines, arrow)

  lines.sum(line => {
    difference = angle.unit(line.across).dot(arrow) - line.speed * angle.unit_length
    difference * difference
  })
}

// What follows is for the claims, and works the fit out apart from the code.

// In thousandths of a millimetre a second.
pub spec fn error(line: ChalkLine, arrow: Vector) -> Int {
  across = angle.unit(line.across)
  across.x * arrow.x + across.y * arrow.y - 1000 * line.speed
}

pub spec fn squares(lines: [ChalkLine], arrow: Vector) -> Int {
  lines.sum(line => error(line, arrow) * error(line, arrow))
}

// A tie goes to the shortest, then the highest, then the leftmost.
spec fn is_as_good(lines: [ChalkLine], a: Arrow, b: Arrow) -> Bool {
  if squares(lines, a) != squares(lines, b) { return squares(lines, a) < squares(lines, b) }
  if a.dot(a) != b.dot(b) { return a.dot(a) < b.dot(b) }
  if a.y != b.y { a.y < b.y } else { a.x <= b.x }
}

// Say that at most nine lines each pass within half a mm/s of a motion, and two of them cross at
// 40° or more. Then an arrow that fits them as well as that motion does is under 4.5 mm/s from it.
pub proof fn good_fit_is_near(lines: [ChalkLine], a: Int, b: Int, motion: Arrow, arrow: Arrow) {
  (x, y) = (arrow.x - motion.x, arrow.y - motion.y)

  require lines.size <= 9 and every line in lines { error(line, motion).abs() <= 500 }
  require 0 <= a < lines.size and 0 <= b < lines.size
  require 40 <= (lines[a].across - lines[b].across).floor_mod(180) <= 140
  require squares(lines, arrow) <= squares(lines, motion)

  claim x * x + y * y <= 20

  // The motion's squares add up to little, so the arrow's do on those two lines.
  squares_are_small(lines, motion)
  two_squares_are_part(lines, a, b, arrow)
  (first, second) = (angle.unit(lines[a].across), angle.unit(lines[b].across))
  (along_first, along_second) = (first.x * x + first.y * y, second.x * x + second.y * y)
  prove along_first == error(lines[a], arrow) - error(lines[a], motion)
  prove along_second == error(lines[b], arrow) - error(lines[b], motion)
  differences_are_small(
    error(lines[a], arrow),
    error(lines[a], motion),
    error(lines[b], arrow),
    error(lines[b], motion),
  )
  crossing_pins_down(lines[a].across, lines[b].across, x, y)
}

proof fn squares_are_small(lines: [ChalkLine], motion: Vector) {
  require every line in lines { error(line, motion).abs() <= 500 }
  claim squares(lines, motion) <= 250_000 * lines.size

  if lines.size > 0 { squares_are_small(lines[1..], motion) }
}

proof fn two_squares_are_part(lines: [ChalkLine], a: Int, b: Int, arrow: Vector) {
  require 0 <= a < lines.size and 0 <= b < lines.size and a != b
  claim error(lines[a], arrow) * error(lines[a], arrow)
      + error(lines[b], arrow) * error(lines[b], arrow)
    <= squares(lines, arrow)
}

proof fn differences_are_small(a: Int, near_a: Int, b: Int, near_b: Int) {
  require a * a + b * b <= 2_250_000 and near_a.abs() <= 500 and near_b.abs() <= 500
  claim (a - near_a) * (a - near_a) + (b - near_b) * (b - near_b) <= 4_875_000
}

proof fn crossing_pins_down(a: Angle, b: Angle, x: Int, y: Int) {
  (first, second) = (angle.unit(a), angle.unit(b))
  (along_first, along_second) = (first.x * x + first.y * y, second.x * x + second.y * y)

  require 40 <= (a - b).floor_mod(180) <= 140
  require along_first * along_first + along_second * along_second <= 4_875_000

  claim x * x + y * y <= 20

  prove (first.x * second.y - first.y * second.x).abs() >= 640_000
  length_is_bounded(first.x, first.y, second.x, second.y, x, y)

  // No two squares add up to 21, 22 or 23.
  prove x * x + y * y <= 23
  prove x.abs() <= 4 and y.abs() <= 4
}

// (a, b) and (c, d) are the two directions.
proof fn length_is_bounded(a: Int, b: Int, c: Int, d: Int, x: Int, y: Int) {
  (first, second, cross) = (a * x + b * y, c * x + d * y, a * d - b * c)
  (lengths, along) = (a * a + b * b + c * c + d * d, first * first + second * second)

  require lengths <= 2 * 1001 * 1001 and cross.abs() >= 640_000 and along <= 4_875_000

  claim x * x + y * y <= 23

  (p, q) = (a * first + c * second, b * first + d * second)
  factor_is_bounded(x * x + y * y, cross, p, q, lengths, along)
}

proof fn factor_is_bounded(factor: Int, cross: Int, p: Int, q: Int, lengths: Int, along: Int) {
  require cross * cross * factor + p * p + q * q == lengths * along
  require 0 <= lengths <= 2 * 1001 * 1001 and cross.abs() >= 640_000 and along <= 4_875_000
  claim factor <= 23
}

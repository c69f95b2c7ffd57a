// The lines that the player has chalked, and the arrow that fits them best. Nothing here is given a
// puzzle, so nothing here can give its answer away.
import ./angle { Angle }
import ./arrow { Arrow, all_arrows }
import ./sheet { Place }
import ./vector { Vector }

// The arrows that would move a slot's stripes toward `across` at `speed`, in whole mm/s.
pub data ChalkLine { key place: Place, across: Angle, speed: Int }

// One line leaves a whole row of arrows to choose from.
pub fn can_aim_at(lines: [ChalkLine]) -> Bool { lines.size >= 2 }

// The board can't be lifted without an arrow, so this never picks the middle of the dial.
pub fn best_fit(lines: [ChalkLine]) -> Arrow? {
  claim (result is none) == (lines.size < 2)
  claim if result is some(best) {
    best != Vector {}
      and every other: Arrow { other == Vector {} or is_as_good(lines, best, other) }
  }

  if not can_aim_at(lines) { return none }
  arrows = all_arrows().filter(arrow => arrow != Vector {})
  prove arrows.has(Vector { x: 1 })
  arrows.min_by(arrow => (misfit(lines, arrow), arrow.dot(arrow), arrow.y, arrow.x))
}

fn misfit(lines: [ChalkLine], arrow: Arrow) -> Int {
  claim result == squares(lines, arrow)

  lines.sum(line => {
    difference = angle.unit(line.across).dot(arrow) - line.speed * angle.unit_length
    difference * difference
  })
}

// What follows is for the claims, and works the fit out apart from the code.

// In thousandths of a millimetre a second.
pub spec fn error(line: ChalkLine, arrow: Vector) -> Int {
  across = angle.unit(line.across)
  across.x * arrow.x + across.y * arrow.y - 1000 * line.speed
}

pub spec fn squares(lines: [ChalkLine], arrow: Vector) -> Int {
  lines.sum(line => error(line, arrow) * error(line, arrow))
}

// A tie goes to the shortest, then the highest, then the leftmost.
spec fn is_as_good(lines: [ChalkLine], a: Arrow, b: Arrow) -> Bool {
  if squares(lines, a) != squares(lines, b) { return squares(lines, a) < squares(lines, b) }
  if a.dot(a) != b.dot(b) { return a.dot(a) < b.dot(b) }
  if a.y != b.y { a.y < b.y } else { a.x <= b.x }
}

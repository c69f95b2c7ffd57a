// How the open slots, one after another, rule out arrows on the dial.
import ./angle
import ./arrow { Arrow, all_arrows }
import ./puzzle { Puzzle }
import ./round { Round }
import ./sheet { Place }
import ./vector { Vector }

// To a perfect eye, a slot would leave a line of arrows. A real eye misjudges a speed in proportion
// to it, so each slot leaves a band, and the slots whose stripes crawl leave the narrowest.
pub const tolerance_percent = 15

// How far a slot's reading could be out without anyone noticing.
pub fn tolerance(puzzle: Puzzle, place: Place) -> Int {
  // The diagram draws a band this wide, and it holds just the arrows that fit.
  claim every arrow: Arrow {
    is_in_band(puzzle, place, arrow) == (error(puzzle, place, arrow) <= result)
  }

  puzzle.slots[place].reading(puzzle.motion).abs() * tolerance_percent / 100
}

// Whether a sheet that moved like this arrow would look the same through this slot.
pub fn fits(puzzle: Puzzle, place: Place, arrow: Arrow) -> Bool {
  claim result == is_in_band(puzzle, place, arrow)

  // The truth is never ruled out, and an arrow that would stop or reverse the stripes always is.
  claim if arrow == puzzle.motion { result }
  claim if speed(puzzle, place, arrow) <= 0 { not result }

  slot = puzzle.slots[place]
  (slot.reading(arrow) - slot.reading(puzzle.motion)).abs() <= tolerance(puzzle, place)
}

// How many arrows fit before any slot, after the first that was opened, after the first two, and so
// on.
pub fn arrows_left(round: Round) -> List<Int> {
  claim result.size == round.puzzle.opening.size + round.bought.size + 1
  claim every seen, count in result { count == survivors(round, seen, all_arrows()).size }

  // A slot never brings an arrow back, and never rules out the last.
  claim every i in 1..result.size { 1 <= result[i] <= result[i - 1] }

  var arrows = all_arrows()
  spec dial = arrows
  var counts: List<Int> = [arrows.size]
  for at, place in round.open_places() {
    invariant identical(arrows, survivors(round, at, dial)) and arrows.has(round.puzzle.motion)
    invariant counts.size == at + 1 and counts[at] == arrows.size
    invariant every seen, count in counts { count == survivors(round, seen, dial).size }
    invariant every i in 1..counts.size { 1 <= counts[i] <= counts[i - 1] }

    arrows = that_fit(arrows, round.puzzle, place)
    counts.push(arrows.size)
  }

  counts
}

fn that_fit(arrows: [Arrow], puzzle: Puzzle, place: Place) -> List<Arrow> {
  claim identical(result, in_band(arrows, puzzle, place))

  arrows.filter(arrow => fits(puzzle, place, arrow))
}

// What follows is for the claims, and works the bands out apart from the code.

// How fast a motion would move a slot's stripes.
spec fn speed(puzzle: Puzzle, place: Place, motion: Vector) -> Int {
  across = angle.unit(puzzle.slots[place].across)
  across.x * motion.x + across.y * motion.y
}

spec fn error(puzzle: Puzzle, place: Place, arrow: Arrow) -> Int {
  (speed(puzzle, place, arrow) - speed(puzzle, place, puzzle.motion)).abs()
}

spec fn is_in_band(puzzle: Puzzle, place: Place, arrow: Arrow) -> Bool {
  100 * error(puzzle, place, arrow) <= 15 * speed(puzzle, place, puzzle.motion).abs()
}

// The arrows that lie in the bands of the first `seen` slots to be opened.
spec fn survivors(round: Round, seen: Int, arrows: [Arrow]) -> [Arrow] {
  place = (round.puzzle.opening + round.bought).get(seen - 1) else return arrows
  in_band(survivors(round, seen - 1, arrows), round.puzzle, place)
}

spec fn in_band(arrows: [Arrow], puzzle: Puzzle, place: Place) -> [Arrow] {
  arrows.filter(arrow => is_in_band(puzzle, place, arrow))
}

// Which slot misled the player most.
import ./arrow { Arrow }
import ./round { Round, aim_points }
import ./sheet { Place }
import ./vector { Vector }

// How much of the gap between the truth and a suggestion the answer has closed, as a percentage.
pub fn pull(suggestion: Vector, truth: Vector, answer: Vector) -> Int {
  claim 0 <= result <= 100

  // A slot pulls just when the answer is nearer to its suggestion than the truth is.
  claim (result > 0) == (squared_gap(suggestion, answer) < squared_gap(suggestion, truth))
  claim if answer == suggestion and answer != truth { result == 100 }

  // The part of the gap that's left is `rest` percent, rounded down.
  spec rest = 100 - result
  claim if result > 0 {
    rest * rest * squared_gap(suggestion, truth)
      <= 10_000 * squared_gap(suggestion, answer)
      < (rest + 1) * (rest + 1) * squared_gap(suggestion, truth)
  }

  (left, whole) = (squared_gap(suggestion, answer), squared_gap(suggestion, truth))
  if left >= whole { return 0 }
  100 - (10_000 * left / whole).isqrt()
}

fn squared_gap(a: Vector, b: Vector) -> Int {
  claim result == (a.x - b.x) * (a.x - b.x) + (a.y - b.y) * (a.y - b.y)

  a.minus(b).dot(a.minus(b))
}

pub fn pull_of(round: Round, place: Place, answer: Arrow) -> Int {
  spec truth = round.puzzle.motion
  claim result == pull(round.puzzle.slots[place].suggestion(truth), truth, answer)

  pull(round.puzzle.suggestion(place), round.puzzle.motion, answer)
}

// If the arrow lost a point, this is the open slot that pulled hardest. If none of them pulled,
// it's the one whose stripes the arrow gets most wrong.
pub fn culprit(round: Round, answer: Arrow) -> Place? {
  // Nobody with full marks is told that they were misled, and everybody else is told by what.
  claim (result is none) == (aim_points(round.miss(answer)) == 10)
  claim if result is some(blamed) { round.is_open(blamed) }

  spec places = round.open_places()
  claim if result is some(blamed) {
    every place in places {
      pull_of(round, place, answer) <= pull_of(round, blamed, answer)
    }
  }

  hardest = try round.open_places().max_by(place => pull_of(round, place, answer))
  if pull_of(round, hardest, answer) > 0 { hardest } else { none }
}

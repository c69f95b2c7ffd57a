// Which slot misled the player most, and why. The words and the diagram both go by this.
import ./arrow { Arrow }
import ./round { Round, aim_points, best_aim }
import ./sheet { Place }
import ./vector { Vector }

// A slot may have drawn the answer part of the way to its suggestion, or past that. If it didn't,
// all that can be said is that the answer has its stripes wrong.
pub type Reason = drew(percent: Int) | drew_past | wrong_stripes

pub data Culprit { place: Place, reason: Reason }

// How much of the gap between the truth and a suggestion the answer has closed, as a percentage.
fn pull(suggestion: Vector, truth: Vector, answer: Vector) -> Int {
  claim 0 <= result <= 100

  // A slot pulls just when the answer is nearer to its suggestion than the truth is.
  claim (result > 0) == (squared_gap(suggestion, answer) < squared_gap(suggestion, truth))
  claim if answer == suggestion and answer != truth { result == 100 }

  // The part of the gap that's left is `rest` percent, rounded down.
  spec rest = 100 - result
  claim if result > 0 {
    rest * rest * squared_gap(suggestion, truth)
      <= 10_000 * squared_gap(suggestion, answer)
      < (rest + 1) * (rest + 1) * squared_gap(suggestion, truth)
  }

  (left, whole) = (squared_gap(suggestion, answer), squared_gap(suggestion, truth))
  if left >= whole { return 0 }
  100 - (10_000 * left / whole).isqrt()
}

fn squared_gap(a: Vector, b: Vector) -> Int {
  claim result == (a.x - b.x) * (a.x - b.x) + (a.y - b.y) * (a.y - b.y)

  a.minus(b).dot(a.minus(b))
}

pub fn pull_of(round: Round, place: Place, answer: Arrow) -> Int {
  spec truth = round.puzzle.motion
  claim result == pull(round.puzzle.slots[place].suggestion(truth), truth, answer)

  pull(round.puzzle.suggestion(place), round.puzzle.motion, answer)
}

// Whether the answer ends beyond the line through a suggestion that's square to the way there from
// the truth.
fn is_past(suggestion: Vector, truth: Vector, answer: Vector) -> Bool {
  // By Pythagoras, an answer on that line is just this far from the truth.
  spec on_line = squared_gap(suggestion, truth) + squared_gap(suggestion, answer)
  claim result == (squared_gap(answer, truth) > on_line)

  answer.minus(suggestion).dot(suggestion.minus(truth)) > 0
}

// How far out the answer has a slot's stripes, going by the two speeds that the player is told.
fn error_of(round: Round, place: Place, answer: Arrow) -> Int {
  spec real = round.puzzle.slots[place].stripe_speed(round.puzzle.motion)
  spec given = round.puzzle.slots[place].stripe_speed(answer)
  claim result == max(real, given) - min(real, given)

  slot = round.puzzle.slots[place]
  (slot.stripe_speed(answer) - slot.stripe_speed(round.puzzle.motion)).abs()
}

// What a slot would be blamed for, if it were the culprit.
pub fn reason_for(round: Round, place: Place, answer: Arrow) -> Reason {
  percent = pull_of(round, place, answer)
  if percent == 0 { return :wrong_stripes }
  if is_past(round.puzzle.suggestion(place), round.puzzle.motion, answer) { return :drew_past }
  :drew(percent)
}

// If the arrow lost a point, this is the open slot that pulled hardest. If none of them pulled,
// it's the one whose stripes the arrow gets most wrong.
pub fn culprit(round: Round, answer: Arrow) -> Culprit? {
  // Nobody with full marks is told that they were misled, and everybody else is told by what.
  claim (result is none) == (aim_points(round.miss(answer)) == 10)
  claim if result is some(blamed) { round.is_open(blamed.place) }
  claim if result is some(blamed) { is_true_of(round, blamed, answer) }

  spec places = round.open_places()
  claim if result is some(blamed) {
    every place in places {
      pull_of(round, place, answer) <= pull_of(round, blamed.place, answer)
    }
  }

  claim if result is some(blamed) and pull_of(round, blamed.place, answer) == 0 {
    any at in 0..places.size {
      places[at] == blamed.place and is_first_most_wrong(round, at, answer)
    }
  }

  if aim_points(round.miss(answer)) == best_aim { return none }
  hardest = try round.open_places().max_by(place => pull_of(round, place, answer))
  reason = reason_for(round, hardest, answer)
  if reason != :wrong_stripes { return Culprit { place: hardest, reason } }
  Culprit { place: try round.open_places().max_by(place => error_of(round, place, answer)), reason }
}

// Whether the reason that's given is true of the slot that's named.
spec fn is_true_of(round: Round, blamed: Culprit, answer: Arrow) -> Bool {
  truth = round.puzzle.motion
  pulled = pull_of(round, blamed.place, answer)
  overshoots = is_past(round.puzzle.slots[blamed.place].suggestion(truth), truth, answer)
  match blamed.reason {
    :drew(percent) => percent == pulled and pulled > 0 and not overshoots
    :drew_past => pulled > 0 and overshoots
    :wrong_stripes => pulled == 0
  }
}

// Whether no open slot has a larger error than the one at `at`, and no earlier one has as large.
spec fn is_first_most_wrong(round: Round, at: Int, answer: Arrow) -> Bool {
  places = round.open_places()
  worst = error_of(round, places[at], answer)
  every i, place in places {
    error_of(round, place, answer) <= worst and (i >= at or error_of(round, place, answer) < worst)
  }
}

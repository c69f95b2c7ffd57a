// Which slot misled the player most.
import ./arrow { Arrow }
import ./round { Round }
import ./sheet { Place }
import ./vector { Vector }

// How much nearer the answer is to a suggestion than the truth is, in hundredths of a millimetre a
// second. It's negative if the player strayed the other way.
pub fn pull(suggestion: Vector, truth: Vector, answer: Vector) -> Int {
  // A slot only gets blame if the player strayed toward what it suggested.
  claim if result > 0 {
    squared_gap(suggestion, answer) < squared_gap(suggestion, truth)
  }

  (10_000 * squared_gap(suggestion, truth)).isqrt()
    - (10_000 * squared_gap(suggestion, answer)).isqrt()
}

fn squared_gap(a: Vector, b: Vector) -> Int { a.minus(b).dot(a.minus(b)) }

fn pull_of(round: Round, place: Place, answer: Arrow) -> Int {
  pull(round.puzzle.suggestion(place), round.puzzle.motion, answer)
}

// The open slot that pulled hardest, or none if none of them pulled.
pub fn culprit(round: Round, answer: Arrow) -> Place? {
  spec places = round.open_places()
  claim (result is none) == (every place in places { pull_of(round, place, answer) <= 0 })
  claim if result is some(blamed) {
    round.is_open(blamed) and every place in places {
      pull_of(round, place, answer) <= pull_of(round, blamed, answer)
    }
  }

  // Someone who's exactly right is never told that they were misled.
  claim if answer == round.puzzle.motion { result is none }

  hardest = try round.open_places().max_by(place => pull_of(round, place, answer))
  if pull_of(round, hardest, answer) > 0 { hardest } else { none }
}

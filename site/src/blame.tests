// The sample slides at (60, 0). A suggests (15, -26), B (45, 26), C (0, -50) and D the truth.
import ./samples { rightward, sample_puzzle }

test "whoever copies a slot was misled by that slot" {
  var round = Round(sample_puzzle())
  for place in 0..9 { round.buy(place) }
  for place in [0, 1, 2, 4, 5, 6, 7, 8] {
    expect culprit(round, round.puzzle.suggestion(place))?.place == place
  }
}

test "the blame goes to the slot that pulled hardest, which needn't be the nearest" {
  // This is 30.5 from A and 30.7 from B, where the truth is 52 from A and 30 from B.
  expect pull_of(Round(sample_puzzle()), 0, Vector { x: 35, y: -3 }) == 42
  expect pull_of(Round(sample_puzzle()), 1, Vector { x: 35, y: -3 }) == 0

  // This is 35.2 from A and 25.2 from B.
  expect culprit(Round(sample_puzzle()), Vector { x: 35, y: 3 })?.place == 0
}

test "a far slot isn't blamed when the answer has nearly reached a closer one" {
  var round = Round(sample_puzzle())
  round.buy(2)
  expect culprit(round, Vector { x: 17, y: -24 })?.place == 0
}

test "a shuttered slot gets no blame" {
  var round = Round(sample_puzzle())
  expect culprit(round, Vector { y: -50 })?.place == 0
  round.buy(2)
  expect culprit(round, Vector { y: -50 })?.place == 2
}

test "no slot is blamed for an answer that earns full marks" {
  var round = Round(sample_puzzle())
  round.buy(3)
  expect culprit(round, rightward) is none
  expect culprit(round, Vector { x: 61 }) is none
  expect culprit(round, Vector { x: 56 }) is none
}

test "an answer that strays away from them all is blamed on the stripes that it gets most wrong" {
  // A's stripes cross at 30 and it gives them 54, B's at 52 and 73, and D's at 60 and 90.
  var round = Round(sample_puzzle())
  expect culprit(round, Vector { x: 90, y: -10 })?.place == 0
  round.buy(3)
  expect culprit(round, Vector { x: 90, y: -10 }) == Culprit { place: 3, reason: :wrong_stripes }
}

import ./samples { sample_puzzle }

test "a slot can't rule out an arrow that differs only along its stripes" {
  // Slot D's stripes are upright, and the sheet slides at (60, 0).
  puzzle = sample_puzzle()
  expect fits(puzzle, 3, Vector { x: 60, y: -75 }) and fits(puzzle, 3, Vector { x: 51, y: 40 })
  expect not fits(puzzle, 3, Vector { x: 50 }) and not fits(puzzle, 3, Vector { x: 70 })
}

// A circle of radius 100 holds 31,417 whole points. A's band is 9 wide and about 191 long, and
// B's crosses it in a rectangle of 9 by 15.6.
test "each slot narrows what the ones before it left" {
  var round = Round(sample_puzzle())
  round.buy(7)
  expect arrows_left(round) == [31_417, 1718, 141, 75]
}

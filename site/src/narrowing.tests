import ./samples { sample_puzzle }

test "a slot can't rule out an arrow that differs only along its stripes" {
  // Slot D's stripes are upright, and the sheet slides at (60, 0).
  puzzle = sample_puzzle()
  expect fits(puzzle, 3, Vector { x: 60, y: -75 }) and fits(puzzle, 3, Vector { x: 55, y: 40 })
  expect not fits(puzzle, 3, Vector { x: 54 }) and not fits(puzzle, 3, Vector { x: 66 })
}

// A circle of radius 100 holds 31,417 whole points. A's band is 10 wide and about 191 long, and
// B's crosses it in a square of side 10.
test "each slot narrows what the ones before it left" {
  var round = Round(sample_puzzle())
  round.buy(3)
  expect arrows_left(round) == [31_417, 1908, 101, 97]
}

import ./vector { Vector }

test "a window can't be skipped, and going on twice only goes on once" {
  expect replay(1, [:go_on]).current == 0
  expect replay(1, [:answer(Vector { x: 1 }), :go_on, :go_on]).current == 1
}

test "five exact answers score 50, less a point for each slot" {
  var game = Game(12)
  for round in Game(12).rounds {
    for place in 0..9 { game.play(:buy(place)) }
    game.play(:answer(round.puzzle.motion))
    game.play(:go_on)
  }

  expect game.current == round_count and game.total() == 50 - 6 - 4 * 7
}

test "a move takes one point off the total if it opens a slot" (moves: List<Move>, place: Place) {
  var game = replay(3, moves)
  (total, open) = (game.total(), game.rounds.sum(round => round.open_places().size))
  game.play(:buy(place))
  expect total - game.total() == game.rounds.sum(round => round.open_places().size) - open
}

test "a saved arrow that's off the dial isn't read" {
  saved = json.encode(Move.answer(Vector { x: 77 }))
  expect json.try_decode<Move>(saved) == Move.answer(Vector { x: 77 })
  expect json.try_decode<Move>(saved.replace("77", "101")) is none
  expect json.try_decode<Move>(saved.replace("77", "9000000000000")) is none
}

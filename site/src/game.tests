import codec
import sha256 { Sha256 }
import ./puzzle { Puzzle }
import ./vector { Vector }

test "a window can't be skipped, and going on twice only goes on once" {
  expect replay(1, [:go_on]).current == 0
  expect replay(1, [:answer(Vector { x: 1 }), :go_on, :go_on]).current == 1
}

test "five exact answers score 50, less a point for each slot" {
  var game = Game(12)
  for round in Game(12).rounds {
    for place in 0..9 { game.play(:buy(place)) }
    game.play(:answer(round.puzzle.motion))
    game.play(:go_on)
  }

  expect game.current == round_count and game.total() == 50 - 6 - 4 * 7
}

test "a move takes one point off the total if it opens a slot" (moves: List<Move>, place: Place) {
  var game = replay(3, moves)
  (total, open) = (game.total(), game.rounds.sum(round => round.open_places().size))
  game.play(:buy(place))
  expect total - game.total() == game.rounds.sum(round => round.open_places().size) - open
}

test "a saved arrow that's off the dial isn't read" {
  saved = json.encode(Move.answer(Vector { x: 77 }))
  expect json.try_decode<Move>(saved) == Move.answer(Vector { x: 77 })
  expect json.try_decode<Move>(saved.replace("77", "101")) is none
  expect json.try_decode<Move>(saved.replace("77", "9000000000000")) is none
}

test "chalk is read back as it was first saved" {
  saved = `[{"chalk":[2,{"x":20,"y":-40}]},{"rub_out":1}]`
  expect json.decode<List<Move>>(saved) == [:chalk(2, Vector { x: 20, y: -40 }), :rub_out(1)]
}

// All that the player can see of a puzzle, written out so that renaming a field doesn't change it.
fn spelled_out(puzzle: Puzzle) -> Text {
  slots = puzzle.slots.map(slot => "{slot.across}/{slot.lean}").join(" ")
  opening = puzzle.opening.map(sheet.letter).join("")
  "({puzzle.motion.x}, {puzzle.motion.y}) {slots} {opening}"
}

// Saved moves and shared links name a game only by its number. If one of the next two tests fails,
// the change has altered games that people have played, so don't just paste in the new answer.
test "game 7 starts with the window that it always has" {
  expect spelled_out(Game(7).rounds[0].puzzle)
    == "(32, -36) 40/50 70/60 30/-40 0/-60 110/0 340/-60 90/-60 50/0 10/-50 CBF"
}

test "every number deals the five windows that it always has" {
  set_time_limit(120s)

  var deals = Sha256()
  for number in 1..=9999 {
    for round in Game(number).rounds { deals.add("{spelled_out(round.puzzle)}\n") }
  }

  expect codec.hex(deals.digest())
    == "78a84515fbfc394a115a8d07bf50212f8861a2c62747b19bf20211674487b858"
}

// What the browser keeps: the moves of every game that has been started.
import json { Json }
import ./dealer { GameNumber, game_count }
import ./game { Move }

pub type Diary { games: Map<GameNumber, List<Move>> = Map() }
  // No move is ever taken back, so a slot can't be refunded or an answer given again.
  claim every method {
    every number: GameNumber { @moves_of(number).starts_with(old @moves_of(number)) }
  }

pub Diary is Json

pub fn Diary.new() -> Diary { Diary {} }

pub fn Diary.moves_of(self, number: GameNumber) -> List<Move> { @games.get(number) else [] }

// `seen` is how many of the game's moves the player had seen. If another tab has made more, this
// one may have been meant for an earlier window, so it's dropped, and this returns false.
pub fn Diary.record(edit self, number: GameNumber, move: Move, seen: Int) -> Bool {
  spec before = old @moves_of(number)
  claim result == (before.size == seen)
  claim @moves_of(number) == if before.size == seen { before + [move] } else { before }
  claim every other: GameNumber { other == number or @moves_of(other) == old @moves_of(other) }

  edit moves = @games.get_or_insert(number, [])
  if moves.size != seen { return false }
  moves.push(move)
  true
}

// Searches from `start`, wrapping round. If every game has been played, that's `start` again.
pub fn Diary.first_unplayed(self, start: GameNumber) -> GameNumber {
  for step in 0..game_count {
    number = (start - 1 + step) % game_count + 1
    if not @games.has(number) { return number }
  }

  start
}

test "the search for an unplayed game wraps round" {
  var diary = Diary()
  for number in [9998, 9999, 1] { expect diary.record(number, :go_on, 0) }
  expect diary.first_unplayed(9998) == 2 and diary.first_unplayed(9997) == 9997
}

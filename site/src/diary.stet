// What the browser keeps: the moves of every game that has been started.
import json { Json }
import ./dealer { GameNumber, game_count }
import ./game { Move }

pub type Diary { games: Map<GameNumber, List<Move>> = Map() }
pub Diary is Json

pub fn Diary.new() -> Diary { Diary {} }

pub fn Diary.moves_of(self, number: GameNumber) -> List<Move> { @games.get(number) else [] }

// `seen` is how many of the game's moves the player had seen. If another tab has made more, this
// one may have been meant for an earlier window, so it's dropped.
pub fn Diary.record(edit self, number: GameNumber, move: Move, seen: Int) {
  edit moves = @games.get_or_insert(number, [])
  if moves.size == seen { moves.push(move) }
}

// Searches from `start`, wrapping round. If every game has been played, that's `start` again.
pub fn Diary.first_unplayed(self, start: GameNumber) -> GameNumber {
  for step in 0..game_count {
    number = (start - 1 + step) % game_count + 1
    if not @games.has(number) { return number }
  }

  start
}

test "the search for an unplayed game wraps round" {
  var diary = Diary()
  for number in [9998, 9999, 1] { diary.record(number, :go_on, 0) }
  expect diary.first_unplayed(9998) == 2 and diary.first_unplayed(9997) == 9997
}

// What the browser keeps: the moves of every game that has been started.
import json { Json }
import ./dealer { GameNumber }
import ./game { Move }

pub type Diary { games: Map<GameNumber, List<Move>> = Map() }
pub Diary is Json

pub fn Diary.new() -> Diary { Diary {} }

pub fn Diary.moves_of(self, number: GameNumber) -> List<Move> { @games.get(number) else [] }

// `seen` is how many of the game's moves the player had seen. If another tab has made more, this
// one may have been meant for an earlier window, so it's dropped.
pub fn Diary.record(edit self, number: GameNumber, move: Move, seen: Int) {
  edit moves = @games.get_or_insert(number, [])
  if moves.size == seen { moves.push(move) }
}

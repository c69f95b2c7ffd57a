// The game that's being played.
import ./dealer { GameNumber }
import ./game { Move }

pub var number: GameNumber = 1
var moves: List<Move> = []

pub live game = game.replay(@number, @moves)

pub fn play(move: Move) { @moves.push(move) }

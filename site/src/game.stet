// A game is five rounds. It's saved as its moves, and restored by playing them again, so what's
// saved can't break a rule.
import json { Json }
import ./arrow { Arrow }
import ./dealer { GameNumber }
import ./level { Level }
import ./round { Round }
import ./sheet { Place }

pub const round_count = 5
pub const best_total: Int = round_count * round.best_aim

pub type Move = buy(place: Place) | answer(arrow: Arrow) | go_on
pub Move is Json

// The rounds before `current` are finished. Once all five are, the game is over.
pub type Game { pub readonly rounds: List<Round>, pub readonly current: Int = 0 }
  claim @rounds.size == round_count and 0 <= @current <= round_count
  claim every i in 0..@current { @rounds[i].is_over() }

pub fn Game.new(number: GameNumber) -> Game {
  Game { rounds: List.filled_by(round_count, i => Round(dealer.deal(number, Level.all[i]))) }
}

pub fn replay(number: GameNumber, moves: [Move]) -> Game {
  var game = Game(number)
  for move in moves { game.play(move) }
  game
}

// A move that isn't allowed does nothing.
pub fn Game.play(edit self, move: Move) {
  // What has been answered is never changed.
  claim every i, before in old @rounds { not before.is_over() or identical(@rounds[i], before) }

  if @current == round_count { return }
  match move {
    :buy(place) => @rounds[@current].buy(place)
    :answer(arrow) => @rounds[@current].give_answer(arrow)
    :go_on => if @rounds[@current].is_over() { @current += 1 }
  }
}

// The points so far. A slot is paid for as soon as it's opened.
pub fn Game.total(self) -> Int { @rounds.sum(round => round.points()) }

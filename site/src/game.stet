// A game is five rounds. It's saved as its moves, and restored by playing them again, so what's
// saved can't break a rule.
import json { Json }
import ./arrow { Arrow }
import ./dealer { GameNumber }
import ./level { Level }
import ./round { Round }
import ./sheet { Place }

pub const round_count = 5
pub const best_total: Int = round_count * round.best_aim

pub type Move =
  | buy(place: Place)
  | answer(arrow: Arrow)
  | go_on
  | chalk(place: Place, arrow: Arrow)
  | rub_out(place: Place)

pub Move is Json

// The rounds before `current` are finished, and those after it are untouched. Once all five are
// finished, the game is over.
pub type Game { pub readonly rounds: List<Round>, pub readonly current: Int = 0 }
  claim @rounds.size == round_count and 0 <= @current <= round_count
  claim every i in 0..@current { @rounds[i].is_over() }
  claim every i in @current + 1..round_count { @rounds[i].is_untouched() }

pub fn Game.new(number: GameNumber) -> Game {
  claim result.current == 0 and result.total() == 0
  claim every i, round in result.rounds {
    round.is_untouched() and round.puzzle == dealer.deal(number, Level.all[i])
  }

  Game { rounds: List.filled_by(round_count, i => Round(dealer.deal(number, Level.all[i]))) }
}

pub fn replay(number: GameNumber, moves: [Move]) -> Game {
  // Every move is played, in order, however many there are.
  claim identical(result, after_moves(number, moves))

  var game = Game(number)
  for at, move in moves {
    invariant identical(game, after_moves(number, moves[..at]))

    game.play(move)
  }

  game
}

// Only claims call this.
fn after_moves(number: GameNumber, moves: [Move]) -> Game {
  last = moves.last() else return Game(number)
  var game = after_moves(number, moves[..moves.size - 1])
  game.play(last)
  game
}

// A move that isn't allowed does nothing.
pub fn Game.play(edit self, move: Move) {
  claim if is_allowed(old self, move) {
    is_carried_out(move, (old @rounds)[old @current], @rounds[old @current])
      and @current == old @current + (if move is :go_on { 1 } else { 0 })
      and @total() == old @total() + worth(move, (old @rounds)[old @current])
  } else {
    identical(self, old self)
  }

  // No puzzle is swapped, and nothing changes in a round that's answered or not yet reached.
  claim every i, before in old @rounds { identical(@rounds[i].puzzle, before.puzzle) }
  claim every i, before in old @rounds { not before.is_over() or identical(@rounds[i], before) }
  claim every i, before in old @rounds { i == old @current or identical(@rounds[i], before) }

  // Nobody gets a slot for nothing, or loses a point without getting one.
  claim open_count(self) - open_count(old self) == max(old @total() - @total(), 0)

  // Chalk never opens a slot or changes the score.
  claim if move is :chalk(_, _) | :rub_out(_) {
    open_count(self) == open_count(old self) and @total() == old @total()
  }

  if @current == round_count { return }
  match move {
    :buy(place) => @rounds[@current].buy(place)
    :answer(arrow) => @rounds[@current].give_answer(arrow)
    :go_on => if @rounds[@current].is_over() { @current += 1 }
    :chalk(place, arrow) => @rounds[@current].chalk(place, arrow)
    :rub_out(place) => @rounds[@current].rub_out(place)
  }
}

// The points so far. A slot is paid for as soon as it's opened.
pub fn Game.total(self) -> Int {
  claim result == @rounds.sum(round => round.earned() - round.bought.size)
  claim result <= best_total

  @rounds.sum(round => round.points())
}

spec fn is_allowed(game: Game, move: Move) -> Bool {
  round = game.rounds.get(game.current) else return false
  match move {
    :buy(place) => round.answer is none and not round.open_places().has(place)
    :answer(_) => round.answer is none
    :go_on => round.answer is not none
    :chalk(place, _) => round.answer is none and round.open_places().has(place)
    :rub_out(_) => round.answer is none
  }
}

spec fn is_carried_out(move: Move, was: Round, now: Round) -> Bool {
  keeps_chalk = now.chalked_with == was.chalked_with and now.used_chalk == was.used_chalk
  match move {
    :buy(place) => {
      now.open_places() == was.open_places() + [place] and now.answer is none and keeps_chalk
    }
    :answer(arrow) => now.open_places() == was.open_places() and now.answer == arrow and keeps_chalk
    :go_on => identical(now, was)
    :chalk(place, arrow) => {
      now.chalked_speed(place) == was.puzzle.slots[place].stripe_speed(arrow)
        and now.used_chalk
        and changes_one_line(was, now, place)
    }
    :rub_out(place) => {
      now.chalked_speed(place) is none
        and now.used_chalk == was.used_chalk
        and changes_one_line(was, now, place)
    }
  }
}

spec fn changes_one_line(was: Round, now: Round, place: Place) -> Bool {
  keeps_others = every other: Place {
    other == place or now.chalked_with[other] == was.chalked_with[other]
  }

  now.open_places() == was.open_places() and now.answer is none and keeps_others
}

// What an allowed move adds to the score.
spec fn worth(move: Move, window: Round) -> Int {
  match move {
    :buy(_) => -1
    :answer(arrow) => round.aim_points(window.miss(arrow))
    :go_on | :chalk(_, _) | :rub_out(_) => 0
  }
}

spec fn open_count(game: Game) -> Int {
  game.rounds.sum(round => round.puzzle.opening.size + round.bought.size)
}

// The game that's being played. The address says which, and the browser keeps its moves.
import locale
import router
import storage
import time
import ./dealer { GameNumber }
import ./diary { Diary }
import ./game { Move }

// This is read once, so that midnight doesn't take a game away in the middle.
pub var todays_number = dealer.number_for(today())

// Only the `:unsent` area outlasts a crash of the browser. Earlier versions of the page saved in
// `:local`, so the diary starts from what's there, and leaves that as it is.
live earlier = storage.slot("diary", Diary())
live saved = storage.slot("diary", @earlier.value, area: :unsent)
live moves = @saved.value.moves_of(@number)

pub live number: GameNumber = number_in_address() else @todays_number
pub live game = game.replay(@number, @moves)

fn today() -> time.Date { locale.local_date(Clock.now()) else time.date(Clock.now()) }

fn number_in_address() -> GameNumber? { GameNumber.of(try (try router.query("game")).to_int()) }

pub fn play(move: Move) {
  (game_number, seen) = (@number, @moves.size)
  @saved.change(it => it.record(game_number, move, seen))
}

// Goes to a game that hasn't been started here, if it can find one.
pub fn start_another() {
  router.push("?game={@saved.value.first_unplayed(1 + Random.below(dealer.game_count))}")
}

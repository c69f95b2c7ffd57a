// The game that's being played. The address says which, and the browser keeps its moves.
import locale
import router
import storage
import time
import ./dealer { GameNumber }
import ./diary { Diary }
import ./draft { Draft, Gesture }
import ./game { Move }

pub var todays_number = dealer.number_for(today())

// This stands in if the address has no number. It's read once, so that midnight doesn't take a game
// away in the middle.
var first_days_number = dealer.number_for(today())

// Only the `:unsent` area outlasts a crash of the browser. Earlier versions of the page saved in
// `:local`, so the diary starts from what's there, and leaves that as it is.
live earlier = storage.slot("diary", Diary())
live saved = storage.slot("diary", @earlier.value, area: :unsent)
live moves = @saved.value.moves_of(@number)

// Until this is true, the diary may be missing moves that a crash took.
pub var is_ready = false

pub live number: GameNumber = number_in_address() else @first_days_number
pub live game = game.replay(@number, @moves)

var draft = Draft()

// The moves that the draft has allowed for. If those that are saved differ, another tab made them.
var known_moves: List<Move> = []

pub live aim = @draft.aim()
pub live can_undo = @draft.can_undo() and @game.rounds.get(@game.current)?.is_over() == false

// Stet puts back what a crash took a moment after the page opens, but gives no sign if it took
// nothing. A call for a file waits its turn behind that, so this asks for one that isn't there.
// test/early_press_loses_nothing.mjs fails if that order ever changes.
task wait_for_lost_moves {
  _ = await Storage.get_file("diary")
  @saved.read_again()
  @is_ready = true
}

task start_each_window_afresh {
  restart on @number, @game.current

  @draft = Draft()
}

task heed_other_tabs {
  restart on @moves

  forget_steps_if_overtaken()
}

// One sleep until midnight would be late if the device slept too, or its clock were changed.
task follow_the_date {
  loop {
    await sleep(20s)
    @todays_number = dealer.number_for(today())
  }
}

// A reload on a later day then finds the same game, even if its moves were made in another tab.
task put_number_in_address {
  run while not @moves.is_empty() and number_in_address() is none

  router.replace("?game={@number}")
}

fn today() -> time.Date { locale.local_date(Clock.now()) else time.date(Clock.now()) }

fn number_in_address() -> GameNumber? { GameNumber.of(try (try router.query("game")).to_int()) }

pub fn play(move: Move) {
  if not @is_ready {
    panic("a save now would replace the moves that a crash took")
  }

  (game_number, seen) = (@number, @moves)
  was_up_to_date = @saved.change(it => {
    before = it.moves_of(game_number)
    it.record(game_number, move, seen.size)
    before == seen
  })

  if was_up_to_date { @known_moves.push(move) }
}

// Undoing a line could otherwise wipe out one that another tab has chalked since.
fn forget_steps_if_overtaken() {
  if @moves == @known_moves { return }
  @draft.forget_steps()
  @known_moves = @moves
}

// Plays a move of the player's own, which is a step if it changes a line.
pub fn make_move(move: Move) {
  if @game.rounds.get(@game.current) is some(round) { @draft.note(round, move) }
  play(move)
}

pub fn steer(gesture: Gesture) { @draft.steer(gesture) }

pub fn undo() {
  // A tab that was frozen may not have heard of another's moves.
  @saved.read_again()
  forget_steps_if_overtaken()
  if @can_undo and @draft.undo() is some(move) { play(move) }
}

// Goes to a game that hasn't been started here, if it can find one.
pub fn start_another() {
  router.push("?game={@saved.value.first_unplayed(1 + Random.below(dealer.game_count))}")
}

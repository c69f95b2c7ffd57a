// The game that's being played, with its draft and Undo.
//
// Another tab may move in the same game, and there are two guards against that:
// - A move that was meant for what this tab showed mustn't land on what the other has made of it.
//   `Diary.record` drops it, as it's being saved.
// - An undo mustn't wipe out a line that the other has chalked since. So the steps are forgotten
//   once the saved moves differ from `known_moves`, even if this tab has saved nothing.
import ./address
import ./draft { Draft, Gesture }
import ./game { Move }
import ./saving

live moves = saving.moves_of(address.number)
pub live game = game.replay(address.number, @moves)

var draft = Draft()

// The moves that the draft has allowed for. If those that are saved differ, another tab made them.
var known_moves: List<Move> = []

pub live aim = @draft.aim()
pub live can_undo = @draft.can_undo() and @game.rounds.get(@game.current)?.is_over() == false

task start_each_window_afresh {
  restart on address.number, @game.current

  @draft = Draft()
}

task heed_other_tabs {
  restart on @moves

  forget_steps_if_overtaken()
}

pub fn steer(gesture: Gesture) { @draft.steer(gesture) }

// Plays a move of the player's own, which is a step for Undo if it changes a line.
pub fn play(move: Move) {
  if @game.rounds.get(@game.current) is some(round) { @draft.note(round, move) }
  save(move)
}

pub fn undo() {
  // A tab that was frozen may not have heard of another's moves.
  saving.catch_up()
  forget_steps_if_overtaken()
  if @can_undo and @draft.undo() is some(move) { save(move) }
}

// A move that's dropped stays unknown, even if another tab has made the very same one.
fn save(move: Move) {
  if saving.record(address.number, move, @moves.size) { @known_moves.push(move) }
}

fn forget_steps_if_overtaken() {
  if @moves == @known_moves { return }
  @draft.forget_steps()
  @known_moves = @moves
}

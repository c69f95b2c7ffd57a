// The proofs that an undo puts back just what a step changed. Nothing here is part of the page.
//
// Each is about any `later` draft that has the same arrow and steps as the step left. Undoing a
// step brings those back too, so the proofs hold for each step in turn, however far back it is.
import ./arrow { Arrow }
import ./draft { Draft, Gesture, changed_line }
import ./game { Game, Move }
import ./round { Round }
import ./sheet { Place }

// This covers a tap, and any keys or jumps while the pointer is down.
pub proof fn a_drag_is_one_step(before: Draft, tip: Arrow, during: [Gesture], later: Draft) {
  require before.dragged is none
  require every gesture in during { gesture is not :release | :abandon }

  claim if while_held(before, tip, during) returns held {
    if steered(held, :release) returns after {
      after.aim() == held.aim() and is_one_step(before, after, later) and ends_run(before, after)
    }
  }

  // It may instead be interrupted, or undone before it's let go.
  claim if while_held(before, tip, during) returns held {
    if steered(held, :abandon) returns after { are_alike(after, before) }
  }

  claim if while_held(before, tip, during) returns held {
    held.aim() == before.aim() or (held.can_undo() and are_alike(undone(held).0, before))
  }
}

pub proof fn a_jump_is_one_step(before: Draft, tip: Arrow, later: Draft) {
  require before.dragged is none

  claim if steered(before, :jump(tip)) returns after {
    after.aim() == tip and is_one_step(before, after, later) and ends_run(before, after)
  }
}

pub proof fn a_run_of_keys_is_one_step(before: Draft, keys: [(i8, i8)], later: Draft) {
  require before.dragged is none and not before.is_in_run

  claim if after_keys(before, keys) returns after { is_one_step(before, after, later) }
}

// `Draft.note` goes by `changed_line`, so a move is a step just if playing it changes a line.
pub proof fn changed_line_is_right(was: Game, move: Move) {
  require was.current < was.rounds.size

  then = was.rounds[was.current]
  claim if played(was, move) returns made {
    every place: Place {
      (made.rounds[was.current].chalked_speed(place) != then.chalked_speed(place))
        == (changed_line(then, move) == place)
    }
  }

  // A line's speed follows from its arrow and the puzzle, which no move changes.
  prove if played(was, move) returns made {
    identical(made.rounds[was.current].puzzle, then.puzzle)
  }
}

// The move that the undo gives puts that line back, and changes no other, nor the arrow or the
// score. By then the game is `now`, in which more slots may have been bought.
pub proof fn a_line_is_put_back(
  before: Draft,
  then: Round,
  move: Move,
  changed: Place,
  later: Draft,
  now: Game,
) {
  require changed_line(then, move) == changed
  require before.dragged is none and now.current < now.rounds.size

  since = now.rounds[now.current]

  require identical(since.puzzle, then.puzzle) and since.can_chalk(changed)

  claim if noted(before, then, move) returns after {
    not are_alike(later, after)
      or (later.can_undo()
        and are_alike(undone(later).0, before)
        and undone(later).1 is some(back)
        and puts_back(now, back, changed, then.chalked_speed(changed)))
  }
}

spec fn puts_back(now: Game, move: Move, changed: Place, line: Int?) -> Bool {
  if played(now, move) returns again {
    again.total() == now.total() and every place: Place {
      again.rounds[now.current].chalked_speed(place)
        == if place == changed { line } else { now.rounds[now.current].chalked_speed(place) }
    }
  }
}

// What left the arrow as it was isn't a step. Anything else is taken back by one undo, with no
// move.
spec fn is_one_step(before: Draft, after: Draft, later: Draft) -> Bool {
  if after.aim() == before.aim() { return are_alike(after, before) }
  (back, move) = undone(later)
  not are_alike(later, after) or (later.can_undo() and are_alike(back, before) and move is none)
}

// Only a real step ends a run of keys.
spec fn ends_run(before: Draft, after: Draft) -> Bool {
  after.is_in_run == (before.is_in_run and after.aim() == before.aim())
}

spec fn are_alike(a: Draft, b: Draft) -> Bool {
  a.dragged is none and b.dragged is none and a.aim() == b.aim() and a.steps == b.steps
}

fn while_held(before: Draft, tip: Arrow, during: [Gesture]) -> Draft {
  require every gesture in during { gesture is not :release | :abandon }
  claim result.dragged is not none and result.resting == before.resting
  claim result.steps == before.steps and result.is_in_run == before.is_in_run

  var held = steered(before, :grab(tip))
  for gesture in during { held.steer(gesture) }
  held
}

fn after_keys(before: Draft, keys: [(i8, i8)]) -> Draft {
  require before.dragged is none and not before.is_in_run
  claim is_run_from(before, result)

  var after = before
  for (right, down) in keys { after.steer(:nudge(right, down)) }

  after
}

spec fn is_run_from(before: Draft, after: Draft) -> Bool {
  after.dragged is none
    and after.is_in_run == (after.aim() != before.aim())
    and after.steps
      == if after.is_in_run { before.steps + [:arrow(before.aim())] } else { before.steps }
}

fn steered(before: Draft, gesture: Gesture) -> Draft {
  var after = before
  after.steer(gesture)
  after
}

fn noted(before: Draft, round: Round, move: Move) -> Draft {
  var after = before
  after.note(round, move)
  after
}

fn undone(before: Draft) -> (Draft, Move?) {
  var after = before
  move = after.undo()
  (after, move)
}

fn played(before: Game, move: Move) -> Game {
  var after = before
  after.play(move)
  after
}

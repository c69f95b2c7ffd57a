// The arrow that hasn't been submitted yet, and the steps that Undo can take back.
import ./arrow { Arrow }
import ./game { Move }
import ./round { Round }
import ./sheet { Place }
import ./vector { Vector }

// What the player can do to the arrow. A tap is a grab and a release.
pub type Gesture =
  | grab(tip: Arrow)
  | follow(tip: Arrow)
  | release
  | abandon
  | nudge(right: i8, down: i8)
  | jump(tip: Arrow)

// A step keeps what was there before it. For a line, that's the arrow that chalked it.
pub type Step = arrow(before: Arrow) | line(place: Place, before: Arrow?)

// A drag changes only `dragged` until it's let go, so one that's abandoned leaves no trace.
// `is_in_run` says that the latest step is a run of keys, which the next key would go on with.
pub type Draft {
  pub readonly resting: Arrow = Vector {},
  pub readonly dragged: Arrow? = none,
  pub readonly steps: List<Step> = [],
  pub readonly is_in_run: Bool = false,
}
  claim if @is_in_run { @steps.last() is some(:arrow(start)) and start != @resting }

pub fn Draft.new() -> Draft { Draft {} }

pub fn Draft.aim(self) -> Arrow { @dragged else @resting }

pub fn Draft.can_undo(self) -> Bool { not @steps.is_empty() or @aim() != @resting }

pub fn Draft.steer(edit self, gesture: Gesture) {
  match gesture {
    :grab(tip) => @dragged = tip
    :follow(tip) => if @dragged is not none { @dragged = tip }
    :release => @release()
    :abandon => @dragged = none
    :nudge(right, down) => {
      tip = arrow.toward(Vector { x: @aim().x + right, y: @aim().y + down })
      if @dragged is none { @run_to(tip) } else { @dragged = tip }
    }
    :jump(tip) => if @dragged is none { @step_to(tip) } else { @dragged = tip }
  }
}

// Call this just before the move is played in the round.
pub fn Draft.note(edit self, round: Round, move: Move) {
  claim @resting == old @resting and @dragged == old @dragged
  claim if changed_line(round, move) is some(changed) {
    @steps == old @steps + [:line(changed, round.chalked_with[changed])] and not @is_in_run
  } else {
    identical(self, old self)
  }

  (place, speed): (Place, Int?) = match move {
    :chalk(place, arrow) => (place, round.puzzle.slots[place].stripe_speed(arrow))
    :rub_out(place) => (place, none)
    :buy(_) | :answer(_) | :go_on => return
  }

  if not round.can_chalk(place) or round.chalked_speed(place) == speed { return }
  @steps.push(:line(place, round.chalked_with[place]))
  @is_in_run = false
}

// No move is ever taken back, so for a line this returns a new one, which the caller has to play.
// A drag that's under way ends first, so that it's the step that is undone.
pub fn Draft.undo(edit self) -> Move? {
  // An undo never buys or answers, and one that changes a line leaves the arrow alone.
  claim if result is some(move) { move is :chalk(_, _) | :rub_out(_) and @aim() == old @aim() }
  claim @dragged is none and not @is_in_run
  claim if not old @can_undo() { result is none and @aim() == old @aim() and not @can_undo() }

  @release()
  @is_in_run = false
  match try @steps.pop() {
    :arrow(before) => {
      @resting = before
      none
    }
    :line(place, some(before)) => Move.chalk(place, before)
    :line(place, none) => Move.rub_out(place)
  }
}

pub fn Draft.forget_steps(edit self) {
  @steps = []
  @is_in_run = false
}

fn Draft.release(edit self) {
  if @dragged.take() is some(tip) { @step_to(tip) }
}

fn Draft.step_to(edit self, tip: Arrow) {
  if tip == @resting { return }
  @steps.push(:arrow(@resting))
  @resting = tip
  @is_in_run = false
}

// Each key takes the run so far back, and makes one step of the whole.
fn Draft.run_to(edit self, tip: Arrow) {
  if @is_in_run { _ = @undo() }
  start = @resting
  @step_to(tip)
  @is_in_run = tip != start
}

// The slot whose line a move would change, if there is one.
pub spec fn changed_line(round: Round, move: Move) -> Place? {
  if round.is_over() { return none }
  match move {
    :chalk(place, arrow) if round.is_open(place) => {
      is_same = round.chalked_speed(place) == round.puzzle.slots[place].stripe_speed(arrow)
      if is_same { none } else { place }
    }
    :rub_out(place) if round.chalked_speed(place) is not none => place
    else => none
  }
}

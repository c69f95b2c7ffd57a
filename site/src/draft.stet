// The arrow that hasn't been submitted yet, and the steps that Undo can take back.
import ./arrow { Arrow }
import ./vector { Vector }

// What the player can do to the arrow. A tap is a grab and a release.
pub type Gesture =
  | grab(tip: Arrow)
  | follow(tip: Arrow)
  | release
  | abandon
  | nudge(right: i8, down: i8)
  | jump(tip: Arrow)

// A step keeps what was there before it.
pub type Step = arrow(before: Arrow)

// A drag changes only `dragged` until it's let go, so one that's abandoned leaves no trace.
// `is_in_run` says that the latest step is a run of keys, which the next key would go on with.
pub type Draft {
  resting: Arrow = Vector {},
  dragged: Arrow? = none,
  steps: List<Step> = [],
  is_in_run: Bool = false,
}

pub fn Draft.new() -> Draft { Draft {} }

pub fn Draft.aim(self) -> Arrow { @dragged else @resting }

pub fn Draft.can_undo(self) -> Bool { not @steps.is_empty() or @aim() != @resting }

pub fn Draft.steer(edit self, gesture: Gesture) {
  match gesture {
    :grab(tip) => @dragged = tip
    :follow(tip) => if @dragged is not none { @dragged = tip }
    :release => @release()
    :abandon => @dragged = none
    :nudge(right, down) => {
      tip = arrow.toward(Vector { x: @aim().x + right, y: @aim().y + down })
      if @dragged is none { @run_to(tip) } else { @dragged = tip }
    }
    :jump(tip) => if @dragged is none { @step_to(tip) } else { @dragged = tip }
  }
}

// A drag that's under way ends first, so that it's the step that is taken back.
pub fn Draft.undo(edit self) {
  @release()
  @is_in_run = false
  if @steps.pop() is some(:arrow(before)) { @resting = before }
}

pub fn Draft.forget_steps(edit self) {
  @steps = []
  @is_in_run = false
}

fn Draft.release(edit self) {
  if @dragged.take() is some(tip) { @step_to(tip) }
}

fn Draft.step_to(edit self, tip: Arrow) {
  if tip == @resting { return }
  @steps.push(:arrow(@resting))
  @resting = tip
  @is_in_run = false
}

// Each key takes the run so far back, and makes one step of the whole.
fn Draft.run_to(edit self, tip: Arrow) {
  if @is_in_run { @undo() }
  start = @resting
  @step_to(tip)
  @is_in_run = tip != start
}

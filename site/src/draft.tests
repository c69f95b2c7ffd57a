import ./arrow { Arrow }
import ./vector { Vector }

const east: Arrow = Vector { x: 50 }
const north: Arrow = Vector { y: -30 }
const right = Gesture.nudge(5, 0)
const left = Gesture.nudge(-5, 0)

fn after(gestures: [Gesture]) -> Draft {
  var draft = Draft()
  for gesture in gestures { draft.steer(gesture) }
  draft
}

// Where the tip is now, and after each undo that there is.
fn way_back(take draft: Draft) -> List<(Int, Int)> {
  var tips: List<(Int, Int)> = [(draft.aim().x, draft.aim().y)]
  while draft.can_undo() {
    draft.undo()
    tips.push((draft.aim().x, draft.aim().y))
  }

  tips
}

test "a drag, a jump and a run of keys are a step each" {
  draft = after([:grab(north), :follow(east), :release, right, right, :jump(north), left])
  expect way_back(draft) == [(-5, -30), (0, -30), (60, 0), (50, 0), (0, 0)]
}

test "what changed nothing isn't a step, and doesn't end a run of keys" {
  here: Arrow = Vector { x: 5 }
  idle: List<Gesture> = each(
    [:jump(here)],
    [:grab(east), :follow(here), :release],
    [:grab(east), :abandon],
    [:follow(east), :release],
  )
  expect way_back(after([right] + idle + [right])) == [(10, 0), (0, 0)]
}

test "keys that come back to where they began, or push at the rim, aren't a step" {
  expect way_back(after([:jump(east), right, left])) == [(50, 0), (0, 0)]
  expect way_back(after([:jump(east), right, left, left])) == [(45, 0), (50, 0), (0, 0)]
  expect way_back(after([:jump(Vector { x: 100 }), right])) == [(100, 0), (0, 0)]
}

test "an undo ends a run of keys, and doesn't open the one before it again" {
  var draft = after([right, :jump(east)])
  draft.undo()
  for key in [right, left, right] { draft.steer(key) }
  expect way_back(draft) == [(10, 0), (5, 0), (0, 0)]
}

test "keys and jumps during a drag are part of it" {
  draft = after([right, :grab(north), :jump(east), right, :release])
  expect way_back(draft) == [(55, 0), (5, 0), (0, 0)]
}

test "an undo during a drag takes it back, and the rest of it does nothing" {
  var draft = after([right, :grab(north)])
  draft.undo()
  for gesture in [Gesture.follow(east), :release] { draft.steer(gesture) }
  expect way_back(draft) == [(5, 0), (0, 0)]
}

test "forgetting keeps the arrow, and the next key starts a new run" {
  var draft = after([right])
  draft.forget_steps()
  expect way_back(draft) == [(5, 0)]
  draft.steer(right)
  expect way_back(draft) == [(10, 0), (5, 0)]
}

test "no step is too old to undo" {
  jumps = List.filled_by(20_000, i => Gesture.jump(if i % 2 == 0 { east } else { north }))
  expect way_back(after(jumps)).size == 20_001
}

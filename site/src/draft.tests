import ./arrow { Arrow }
import ./game { Game }
import ./vector { Vector }

const east: Arrow = Vector { x: 50 }
const north: Arrow = Vector { y: -30 }
const right = Gesture.nudge(5, 0)
const left = Gesture.nudge(-5, 0)

fn after(gestures: [Gesture]) -> Draft {
  var draft = Draft()
  for gesture in gestures { draft.steer(gesture) }
  draft
}

// Where the tip is now, and after each undo that there is.
fn way_back(take draft: Draft) -> List<(Int, Int)> {
  var tips: List<(Int, Int)> = [(draft.aim().x, draft.aim().y)]
  while draft.can_undo() {
    _ = draft.undo()
    tips.push((draft.aim().x, draft.aim().y))
  }

  tips
}

test "a drag, a jump and a run of keys are a step each" {
  draft = after([:grab(north), :follow(east), :release, right, right, :jump(north), left])
  expect way_back(draft) == [(-5, -30), (0, -30), (60, 0), (50, 0), (0, 0)]
}

test "what changed nothing isn't a step, and doesn't end a run of keys" {
  here: Arrow = Vector { x: 5 }
  idle: List<Gesture> = each(
    [:jump(here)],
    [:grab(east), :follow(here), :release],
    [:grab(east), :abandon],
    [:follow(east), :release],
  )
  expect way_back(after([right] + idle + [right])) == [(10, 0), (0, 0)]
}

test "keys that come back to where they began, or push at the rim, aren't a step" {
  expect way_back(after([:jump(east), right, left])) == [(50, 0), (0, 0)]
  expect way_back(after([:jump(east), right, left, left])) == [(45, 0), (50, 0), (0, 0)]
  expect way_back(after([:jump(Vector { x: 100 }), right])) == [(100, 0), (0, 0)]
}

test "an undo ends a run of keys, and doesn't open the one before it again" {
  var draft = after([right, :jump(east)])
  _ = draft.undo()
  for key in [right, left, right] { draft.steer(key) }
  expect way_back(draft) == [(10, 0), (5, 0), (0, 0)]
}

test "keys and jumps during a drag are part of it" {
  draft = after([right, :grab(north), :jump(east), right, :release])
  expect way_back(draft) == [(55, 0), (5, 0), (0, 0)]
}

test "an undo during a drag takes it back, and the rest of it does nothing" {
  var draft = after([right, :grab(north)])
  _ = draft.undo()
  for gesture in [Gesture.follow(east), :release] { draft.steer(gesture) }
  expect way_back(draft) == [(5, 0), (0, 0)]
}

test "forgetting keeps the arrow, and the next key starts a new run" {
  var draft = after([right])
  draft.forget_steps()
  expect way_back(draft) == [(5, 0)]
  draft.steer(right)
  expect way_back(draft) == [(10, 0), (5, 0)]
}

test "no step is too old to undo" {
  jumps = List.filled_by(20_000, i => Gesture.jump(if i % 2 == 0 { east } else { north }))
  expect way_back(after(jumps)).size == 20_001
}

// There are few enough of these that a step often changes nothing. In game 7, A starts shut, and
// the last two arrows both give C a speed of 45.
const few_tips: List<Arrow> = [
  Vector {},
  Vector { x: 5 },
  Vector { x: 20, y: -40 },
  Vector { x: 90 },
]

type Tip = Int where 0 <= it < 4
type Letter = Int where 0 <= it < 3

type Deed =
  | drag(Tip, Tip)
  | interrupted_drag(Tip)
  | jump(Tip)
  | key(is_right: Bool)
  | chalk(Letter)
  | rub_out(Letter)
  | buy
  | undo

data Sight { aim: Arrow, lines: List<Int?> }

fn sight(draft: Draft, game: Game) -> Sight {
  Sight { aim: draft.aim(), lines: List.filled_by(9, place => game.rounds[0].chalked_speed(place)) }
}

fn play(edit draft: Draft, edit game: Game, move: Move) {
  draft.note(game.rounds[0], move)
  game.play(move)
}

fn carry_out(edit draft: Draft, edit game: Game, deed: Deed) {
  match deed {
    :drag(from, to) => {
      for gesture in [Gesture.grab(few_tips[from]), :follow(few_tips[to]), :release] {
        draft.steer(gesture)
      }
    }
    :interrupted_drag(at) => for gesture in [Gesture.grab(few_tips[at]), :abandon] {
      draft.steer(gesture)
    }
    :jump(to) => draft.steer(:jump(few_tips[to]))
    :key(is_right) => draft.steer(if is_right { right } else { left })
    :chalk(place) => play(edit draft, edit game, :chalk(place, draft.aim()))
    :rub_out(place) => play(edit draft, edit game, :rub_out(place))
    :buy => play(edit draft, edit game, :buy(0))
    :undo => if draft.undo() is some(move) { game.play(move) }
  }
}

// The model just keeps all that was in sight before each step.
test "each undo brings back what was in sight before the latest step" (deeds: List<Deed>) {
  var draft = Draft(), game = Game(7)
  var pasts = List<Sight>(), before_keys: Sight? = none
  for deed in deeds + List.filled(deeds.size, Deed.undo) {
    (before, total) = (sight(draft, game), game.total())
    has_run = before_keys is some(start) and start != before
    expect draft.can_undo() == (has_run or not pasts.is_empty())

    carry_out(edit draft, edit game, deed)
    expect deed == :buy or game.total() == total
    if deed is :key(_) {
      before_keys = before_keys else before
    } else if deed == :undo or sight(draft, game) != before {
      if before_keys.take() is some(start) and has_run { pasts.push(start) }
      if deed == :undo {
        expect sight(draft, game) == (pasts.pop() else before)
      } else {
        pasts.push(before)
      }
    }
  }

  expect sight(draft, game) == sight(Draft(), Game(7))
}

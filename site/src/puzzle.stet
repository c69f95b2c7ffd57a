import ./angle
import ./arrow { Arrow }
import ./sheet { Motion, Place, place_count }
import ./slot { Slot, are_clearly_different }
import ./vector { Vector }

// The directions that any two slots suggest are at least this many degrees apart.
pub const least_disagreement = 20

// A sheet and its board. `slots` has one for each place, and `opening` says which start out open.
pub type Puzzle {
  pub readonly motion: Motion,
  pub readonly slots: List<Slot>,
  pub readonly opening: List<Place>,
}
  claim @slots.size == place_count
  claim every slot in @slots { slot.advances_clearly(@motion) }
  claim any a in @opening {
    any b in @opening { are_clearly_different(@slots[a], @slots[b]) }
  }
  claim every b in 0..place_count {
    every a in 0..b { disagree(@slots[a], @slots[b]) }
  }

// What a Puzzle claims, said of parts that aren't one yet.
spec fn is_fair(motion: Motion, slots: [Slot], opening: [Place]) -> Bool {
  slots.size == place_count
    and every slot in slots { slot.advances_clearly(motion) }
    and any a in opening {
      any b in opening { are_clearly_different(slots[a], slots[b]) }
    }
    and every b in 0..place_count {
      every a in 0..b { disagree(slots[a], slots[b]) }
    }
}

// Each slot has a stripe angle of its own, and suggests a direction of its own.
pub fn disagree(a: Slot, b: Slot) -> Bool {
  spec turn = (a.across + a.lean - b.across - b.lean).floor_mod(360)
  claim result == (a.across % 180 != b.across % 180 and 20 <= turn <= 340)

  angle.between_lines(a.across, b.across) > 0
    and angle.between_directions(a.heading(), b.heading()) >= least_disagreement
}

// This is the only way to make a puzzle. It returns none for one that would break a rule.
pub fn Puzzle.of(motion: Motion, slots: [Slot], opening: [Place]) -> Puzzle? {
  claim (result is not none) == is_fair(motion, slots, opening)
  claim if result is some(made) {
    made.motion == motion and made.slots == slots and made.opening == opening
  }

  if slots.size != place_count { return none }
  if not slots.all(slot => slot.advances_clearly(motion)) { return none }
  if not opening.any(a => opening.any(b => are_clearly_different(slots[a], slots[b]))) {
    return none
  }

  if not place_count.all_below(b => b.all_below(a => disagree(slots[a], slots[b]))) { return none }

  Puzzle { motion, slots, opening }
}

pub fn Puzzle.suggestion(self, place: Place) -> Vector { @slots[place].suggestion(@motion) }

// Only the true motion looks right through all of the opening slots.
pub proof fn has_one_answer(puzzle: Puzzle, other: Arrow) {
  require every place in puzzle.opening {
    puzzle.slots[place].reading(other) == puzzle.slots[place].reading(puzzle.motion)
  }

  claim other == puzzle.motion

  prove every a in puzzle.opening {
    every b in puzzle.opening {
      not are_clearly_different(puzzle.slots[a], puzzle.slots[b]) or other == puzzle.motion
    }
  } by {
    if are_clearly_different(puzzle.slots[a], puzzle.slots[b]) {
      slot.two_slots_fix_the_motion(puzzle.slots[a], puzzle.slots[b], other, puzzle.motion)
    }
  }
}

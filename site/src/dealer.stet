// Deals a game's puzzles from its number, so that everyone who plays that number gets the same.
// The dealer only proposes, and `Puzzle.of` decides.
import random { Rng }
import time { Date }
import ./angle { Angle }
import ./arrow
import ./level { Level }
import ./puzzle { Puzzle, disagree }
import ./sheet { Motion, Place, place_count }
import ./slot { Lean, Slot, are_clearly_different }
import ./vector { Vector }

pub const game_count = 9999

pub type GameNumber = Int where 1 <= it <= game_count

// A lean of 0 is here twice, so that round slots aren't rare.
const leans: List<Lean> = [-60, -50, -40, 0, 0, 40, 50, 60]

const first_day = Date { year: 2027, month: 1, day: 1 }

// Each day has a game of its own.
pub fn number_for(day: Date) -> GameNumber {
  (day.day_number() - first_day.day_number()).floor_mod(game_count) + 1
}

pub fn deal(number: GameNumber, level: Level) -> Puzzle {
  var rng = random.stream(number, Int(level))
  loop {
    if propose(edit rng, level) is some(puzzle) { return puzzle }
  }
}

fn propose(edit rng: Rng, level: Level) -> Puzzle? {
  motion = try Motion.of(Vector { x: component(edit rng), y: component(edit rng) })
  var candidates = legible_slots(motion)
  rng.shuffle(edit candidates)

  opening = try choose_opening(candidates, motion, level)
  var slots = copy opening
  for slot in candidates {
    if slots.size < place_count and slots.all(other => disagree(slot, other)) { slots.push(slot) }
  }

  rng.shuffle(edit slots)
  Puzzle.of(motion, slots, opening.filter_map(slot => Place.of(try slots.find(slot))))
}

// Stet promises that `below` gives the same numbers in later releases, but not that `between` does.
fn component(edit rng: Rng) -> Int { rng.below(2 * sheet.fastest + 1) - sheet.fastest }

// A slot is legible if its stripes clearly advance, and the motion that it suggests fits on the
// dial.
fn legible_slots(motion: Motion) -> List<Slot> {
  var slots = List<Slot>()
  for across in 0..360 by 10 {
    if not Slot { across }.advances_clearly(motion) { continue }
    for lean in leans {
      slot = Slot { across, lean }
      if arrow.is_on_dial(slot.suggestion(motion)) { slots.push(slot) }
    }
  }

  slots
}

fn choose_opening(candidates: [Slot], motion: Motion, level: Level) -> List<Slot>? {
  var opening = List<Slot>()
  for slot in candidates {
    if slot.shape() != level.shape or not is_misleading(slot, motion) { continue }
    if opening.all(other => are_clearly_different(slot, other) and disagree(slot, other)) {
      opening.push(slot)
    }

    if opening.size == level.opening_size { break }
  }

  if opening.size < level.opening_size { return none }
  if is_lopsided(opening, motion) != level.is_lopsided { return none }
  opening
}

// A slot misleads if it's out by about 15 degrees or more, and the sine of that is a quarter.
fn is_misleading(slot: Slot, motion: Motion) -> Bool {
  4 * veer(slot.heading(), motion).abs() >= motion.length() * angle.unit_length
}

fn is_lopsided(slots: [Slot], motion: Motion) -> Bool {
  clockwise = slots.count(slot => veer(slot.heading(), motion) > 0)
  clockwise == 0 or clockwise == slots.size
}

// How far a heading is clockwise of the motion, or anticlockwise if it's negative.
fn veer(heading: Angle, motion: Motion) -> Int { motion.cross(angle.unit(heading)) }

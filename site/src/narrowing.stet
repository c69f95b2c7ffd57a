// How the open slots, one after another, rule out arrows on the dial.
import ./arrow { Arrow, top_speed }
import ./puzzle { Puzzle }
import ./round { Round }
import ./sheet { Place }
import ./vector { Vector }

// To a perfect eye, a slot would leave a line of arrows. A real eye misjudges a speed in proportion
// to it, so each slot leaves a band, and the slots whose stripes crawl leave the narrowest.
pub const tolerance_percent = 15

// How far a slot's reading could be out without anyone noticing.
pub fn tolerance(puzzle: Puzzle, place: Place) -> Int {
  puzzle.slots[place].reading(puzzle.motion).abs() * tolerance_percent / 100
}

// Whether a sheet that moved like this arrow would look the same through this slot.
pub fn fits(puzzle: Puzzle, place: Place, arrow: Arrow) -> Bool {
  // The truth is never ruled out.
  claim if arrow == puzzle.motion { result }

  slot = puzzle.slots[place]
  (slot.reading(arrow) - slot.reading(puzzle.motion)).abs() <= tolerance(puzzle, place)
}

// How many arrows fit before any slot, after the first that was opened, after the first two, and so
// on.
pub fn arrows_left(round: Round) -> List<Int> {
  var arrows = all_arrows()
  var counts: List<Int> = [arrows.size]
  for place in round.open_places() {
    arrows.retain(arrow => fits(round.puzzle, place, arrow))
    counts.push(arrows.size)
  }

  counts
}

fn all_arrows() -> List<Arrow> {
  var arrows = List<Arrow>()
  for x in -top_speed..=top_speed {
    for y in -top_speed..=top_speed {
      if Arrow.of(Vector { x, y }) is some(arrow) { arrows.push(arrow) }
    }
  }

  arrows
}

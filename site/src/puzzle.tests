import ./samples { rightward, sample_puzzle, sample_slots }

test "each slot has its own suggestion" {
  puzzle = sample_puzzle()
  expect puzzle.suggestion(0) == Vector { x: 15, y: -26 }
  expect puzzle.suggestion(1) == Vector { x: 45, y: 26 }
  expect puzzle.suggestion(2) == Vector { x: 0, y: -50 }
}

test "an opening needs two clearly different stripe angles" {
  expect Puzzle.of(rightward, sample_slots, []) is none
  expect Puzzle.of(rightward, sample_slots, [3]) is none
  expect Puzzle.of(rightward, sample_slots, [0, 2, 4]) is none
  expect Puzzle.of(rightward, sample_slots, [0, 2, 5]) is not none
}

test "a board needs nine slots that all disagree" {
  expect Puzzle.of(rightward, sample_slots[..8], [0, 1]) is none
  expect Puzzle.of(rightward, sample_slots[..8] + [Slot { across: 80, lean: 50 }], [0, 1]) is none
  expect Puzzle.of(rightward, sample_slots[..8] + [Slot { across: 140, lean: 40 }], [0, 1]) is none
}

// A stripe's width follows its speed, so these would be too fine to see, or drawn as solid ink.
test "a slot's stripes can't crawl, stand still or go backward" {
  across = each(170, 180, 280)
  slots = sample_slots[..8] + [Slot { across, lean: 20 }]
  expect Puzzle.of(rightward, slots, [0, 1]) is none
}

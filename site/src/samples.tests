// A puzzle that's simple enough to work out by hand.
import ./puzzle { Puzzle }
import ./slot { Slot }
import ./vector { Vector }

pub const rightward = Vector { x: 60 }

pub const sample_slots: List<Slot> = [
  Slot { across: 30 },             // A suggests (15, -26).
  Slot { across: 120 },            // B suggests (45, 26).
  Slot { across: 40, lean: -40 },  // C suggests (0, -50).
  Slot { across: 90 },             // D suggests the truth.
  Slot { across: 50 },
  Slot { across: 70 },
  Slot { across: 140 },
  Slot { across: 160 },
  Slot { across: 130, lean: 50 },
]

// The sheet slides right at 60 mm/s, and slots A and B are open.
pub fn sample_puzzle() -> Puzzle {
  Puzzle.of(rightward, sample_slots, [0, 1]) else panic("the sample breaks a rule")
}

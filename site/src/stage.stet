// Where the sheet and the board are at this moment.
import ./sheet { Motion, Place }
import ./slot { Shape }
import ./vector { Vector }

// How long the board takes to rise, or to come down again.
pub const lift_ms = 1100

// Frames further apart than this count as this far apart, since a hidden tab gets none.
pub const longest_frame_ms = 250

pub type FrameMs = Int where 0 <= it <= longest_frame_ms

pub type Stage { pub readonly motion: Motion, slid_ms: Int = 0, pub readonly lifted_ms: Int = 0 }
  claim 0 <= @lifted_ms <= lift_ms and 0 <= @slid_ms
  claim @lifted_ms > 0 or @slid_ms < sheet.stroke_ms(@motion)
  claim every method { @motion == old @motion }

pub fn Stage.new(motion: Motion) -> Stage {
  claim result.motion == motion and result.is_board_down()

  Stage { motion }
}

// The slots are shuttered whenever the board is off its rest, since they'd pass over the seams.
pub fn Stage.is_board_down(self) -> Bool { @lifted_ms == 0 }

pub fn Stage.offset(self) -> Vector { sheet.offset(@motion, @slid_ms) }

// Behind the board the sheet repeats one stroke, and in the open it slides on without a break.
pub fn Stage.slide(edit self, ms: FrameMs) {
  claim has_slid_for(old self, self, ms)
    or (@is_board_down() and has_slid_for(old self, self, ms - sheet.stroke_ms(@motion)))
  claim @lifted_ms == old @lifted_ms

  @slid_ms += ms
  if @lifted_ms == 0 { @slid_ms %= sheet.stroke_ms(@motion) }
}

pub fn Stage.raise_board(edit self, ms: FrameMs) { @lifted_ms = min(@lifted_ms + ms, lift_ms) }

pub fn Stage.lower_board(edit self, ms: FrameMs) {
  @lifted_ms = max(@lifted_ms - ms, 0)
  if @lifted_ms == 0 { @slid_ms %= sheet.stroke_ms(@motion) }
}

// Whether the sheet has moved just as far as its true motion goes in this time.
spec fn has_slid_for(before: Stage, after: Stage, ms: Int) -> Bool {
  after.offset().x - before.offset().x == before.motion.x * ms
    and after.offset().y - before.offset().y == before.motion.y * ms
}

// No patch edge or stripe end is behind any slot while the board is down.
pub proof fn edges_stay_hidden(stage: Stage, place: Place, shape: Shape) {
  require stage.is_board_down()
  claim sheet.hides_edges(place, shape, stage.offset())
}

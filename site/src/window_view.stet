// The shop window, where the sheet slides behind the board.
import ./arrow { Arrow }
import ./board_view { Board }
import ./point { Point }
import ./round { Round }
import ./sheet { Place, board_size, place_count }
import ./sheet_view { Sheet }
import ./stage { FrameMs, Stage }
import ./vector { Vector }

// A window shows one round, so give it a key that changes with the round.
pub view ShopWindow(round: Round, aim: Arrow, on.buy: Place) {
  var stage = Stage(round.puzzle.motion)
  var drift = Point {}
  live lights: Point? = if aim == Vector {} { none } else { @drift }

  fn advance(ms: FrameMs) {
    @stage.slide(ms)
    @drift += Point.of(aim) * (F64(ms) / 1000.0)
  }

  task animate {
    var last_frame = await next_frame_ms()
    loop {
      now = await next_frame_ms()
      advance(frame_length(last_frame, now))
      last_frame = now
    }
  }

  <div class="window">
    <div class="glass" tabindex="-1">
      <svg viewBox="0 0 {board_size} {board_size}" role="img" aria-label={description(round)}>
        <Sheet puzzle={round.puzzle} offset={@stage.offset()}/>
        <g class="board"><Board round={round} is_down={@stage.is_board_down()} drift={@lights}/></g>
      </svg>
      for place in 0..place_count if not round.is_open(place) {
        <PriceTag place={place} on.click={on.buy(place)}/>
      }
    </div>
  </div>
}

// Rounding the times, and not the gaps between them, keeps the sheet's speed true.
fn next_frame_ms() -> Int { (await Window.next_frame()).to_int_clamped() }

fn frame_length(from: Int, to: Int) -> FrameMs { (to - from).clamp(0, stage.longest_frame_ms) }

fn description(round: Round) -> Text {
  "Stripes slide behind slots {round.open_places().sorted().map(sheet.letter).join(", ")}"
}

view PriceTag(place: Place, ...button) {
  live centre = sheet.slot_centre(place)

  <button
    class="plain price"
    aria-label="Open slot {sheet.letter(place)} for 1 point"
    style.left="{F64(100 * @centre.x) / F64(board_size)}%"
    style.top="{F64(100 * @centre.y) / F64(board_size)}%"
    ...
  >
    <span>"−1"</span>
  </button>
}

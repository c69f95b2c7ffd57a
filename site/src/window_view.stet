// The shop window, where the sheet slides behind the board.
import icons { Icon }
import ./arrow { Arrow }
import ./board_view { BehindBoard, Board }
import ./point { Point }
import ./round { Round }
import ./sheet { Place, board_size, place_count }
import ./sheet_view { Sheet }
import ./stage { FrameMs, Stage }
import ./vector { Vector }
import ./wording

// When the board is up, this much of it still shows.
const board_lip = 16

pub view ShopWindow(
  round: Round,
  aim: Arrow,
  studied: Place?,
  can_undo: Bool,
  on.buy: Place,
  on.study: Place,
  on.undo,
) {
  var stage = Stage(round.puzzle.motion)
  var drift = Point {}
  var is_paused = false
  var is_lowered_again = false
  live lights: Point? = if aim == Vector {} { none } else { @drift }
  live is_raised = round.is_over() and not @is_lowered_again

  fn advance(ms: FrameMs) {
    if @is_raised { @stage.raise_board(ms) } else { @stage.lower_board(ms) }

    if @is_paused { return }
    @stage.slide(ms)
    @drift += Point.of(aim) * (F64(ms) / 1000.0)
  }

  // Another tab's moves may take the place of this one's, and leave the window unanswered again.
  task forget_lowering {
    run while not round.is_over()

    @is_lowered_again = false
  }

  // The player may have scrolled away from the board.
  task show_lift {
    run while @is_raised

    Window.scroll_into_view("glass")

    // A reload lifts the board again, and only then puts the page back where it was scrolled to.
    _ = await Window.next_frame()
    Window.scroll_into_view("glass")
  }

  task animate {
    var last_frame = await next_frame_ms()
    loop {
      now = await next_frame_ms()
      advance(frame_length(last_frame, now))
      last_frame = now
    }
  }

  <div class="window">
    <div id="glass" class="glass" tabindex="-1">
      <svg
        viewBox="0 0 {board_size} {board_size}"
        role="img"
        aria-label={description(round, @stage.is_board_down())}
      >
        <BehindBoard round={round} is_down={@stage.is_board_down()}>
          <Sheet
            puzzle={round.puzzle}
            offset={@stage.offset()}
            has_tags={not @stage.is_board_down()}
          />
        </BehindBoard>
        <g class="board" transform="translate(0 {-board_height(@stage.lifted_ms)})">
          <Board round={round} is_down={@stage.is_board_down()} drift={@lights} studied={studied}/>
        </g>
      </svg>
      for place in 0..place_count if not round.is_over() {
        if round.is_open(place) {
          <StudyButton place={place} is_studied={studied == place} on.click={on.study(place)}/>
        } else {
          <PriceTag place={place} on.click={on.buy(place)}/>
        }
      }
    </div>
    <div class="sill">
      <button class="small pause" on.click={@is_paused = not @is_paused}>
        if @is_paused { <Icon name={icons.play}/>"Play" } else { <Icon name={icons.pause}/>"Pause" }
      </button>
      if round.is_over() {
        <button class="small" on.click={@is_lowered_again = not @is_lowered_again}>
          if @is_lowered_again { "Raise the board" } else { "Lower the board and look again" }
        </button>
      } else {
        // Each quick press undoes a step, so second_press mustn't take two for a double click.
        <button
          class="small undo"
          data-counts-each-press=""
          disabled={not can_undo}
          on.click={on.undo()}
        >
          <Icon name={icons.undo_2}/>"Undo"
        </button>
      }
    </div>
  </div>
}

// Rounding the times, and not the gaps between them, keeps the sheet's speed true.
fn next_frame_ms() -> Int { (await Window.next_frame()).to_int_clamped() }

fn frame_length(from: Int, to: Int) -> FrameMs { (to - from).clamp(0, stage.longest_frame_ms) }

// The board starts and stops gently.
fn board_height(lifted_ms: Int) -> F64 {
  progress = F64(lifted_ms) / F64(stage.lift_ms)
  progress * progress * (3.0 - 2.0 * progress) * F64(board_size - board_lip)
}

fn description(round: Round, is_board_down: Bool) -> Text {
  if not is_board_down {
    return "The whole sheet slides at {wording.velocity(round.puzzle.motion)}"
  }

  "Stripes slide behind slots {round.open_places().sorted().map(sheet.letter).join(", ")}"
}

fn centre_in_percent(place: Place) -> Point {
  Point.of(sheet.slot_centre(place)) * 100.0 / F64(board_size)
}

view PriceTag(place: Place, ...button) {
  <button
    class="plain price"
    aria-label="Open slot {sheet.letter(place)} for 1 point"
    style.left="{centre_in_percent(place).x}%"
    style.top="{centre_in_percent(place).y}%"
    ...
  >
    <span>"−1"</span>
  </button>
}

// This lies over an open slot, so it draws nothing.
view StudyButton(place: Place, is_studied: Bool, ...button) {
  <button
    id="study-{place}"
    class="plain study"
    aria-label="Study slot {sheet.letter(place)}"
    aria-pressed={is_studied}
    style.left="{centre_in_percent(place).x}%"
    style.top="{centre_in_percent(place).y}%"
    ...
  ></button>
}

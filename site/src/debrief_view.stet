// The card beside the window once the board has lifted.
import icons { Icon }
import ./arrow { Arrow }
import ./dial_parts { Legend }
import ./evidence_view { Evidence }
import ./level { Level }
import ./round { Round, aim_points }
import ./stage
import ./wording

pub view Debrief(round: Round, level: Level, answer: Arrow, on.go_on) {
  live miss = round.miss(answer)

  <header>
    <p class="eyebrow">"{wording.window_count(level)} · {level.title}"</p>
    <h2 tabindex="-1" autofocus>"{verdict(aim_points(@miss))} {wording.miss(@miss)}."</h2>
    <Legend
      truth="The sheet: {wording.velocity(round.puzzle.motion)}"
      player="You: {wording.velocity(answer)}"
    />
  </header>
  <Evidence key={round.bought} round={round} answer={answer}/>
  <footer>
    <Sum round={round} earned={aim_points(@miss)}/>
    <NextButton is_last={level == Level.all.last()} on.click={on.go_on()}/>
  </footer>
}

table verdict(aim_points: Int) -> Str {
  10    => "Razor sharp!"
  8..=9 => "A close shave."
  6..=7 => "Tidy enough."
  3..=5 => "A bit ragged."
  else  => "Fleeced!"
}

view Sum(round: Round, earned: Int) {
  <p class="stake">
    if not round.bought.is_empty() {
      "{earned} for aim − {round.bought.size.with_noun("slot")} = "
    }
    <strong>{wording.points(round.points())}</strong>
  </p>
}

// This appears where "Lift the board" was. It waits for the board, so that a double click can't
// skip the diagram.
view NextButton(is_last: Bool, ...button) {
  var is_ready = false

  task wait_for_board {
    await sleep(Duration.from_ms(stage.lift_ms))
    @is_ready = true
  }

  <button class="primary" disabled={not @is_ready} ...>
    if is_last { "See your bill" } else { "Next window" }
    <Icon name={icons.arrow_right}/>
  </button>
}

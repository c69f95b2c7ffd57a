// The card beside the window while the board is still down.
import icons { Icon }
import ./arrow { Arrow }
import ./chalk { best_fit, can_aim_at }
import ./chalk_view { ChalkLines, StudyLine }
import ./dial_view { Dial }
import ./draft { Gesture }
import ./game { Move }
import ./level { Level, hint }
import ./round { Round, best_aim }
import ./sheet { Place, letter }
import ./vector { Vector }
import ./wording

pub view Aiming(
  round: Round,
  level: Level,
  aim: Arrow,
  studied: Place?,
  on.move: Move,
  on.steer: Gesture,
) {
  live has_arrow = aim != Vector {}
  live lines = round.chalk_lines()
  live can_rub_out = studied is some(place) and round.chalked_speed(place) is not none

  <header>
    <p class="eyebrow">{wording.window_count(level)}</p>
    <h2 tabindex="-1" autofocus>{level.title}</h2>
    <p class="hint">{hint(level)}</p>
  </header>
  <figure on.keydown.enter={if @has_arrow { on.move(:answer(aim)) }}>
    <Dial aim={aim} on.steer={on.steer(value)}>
      <ChalkLines lines={@lines}/>
      if @has_arrow and studied is some(place) {
        <StudyLine place={place} slot={round.puzzle.slots[place]} aim={aim}/>
      }
    </Dial>
    <figcaption class="reading" role="status">
      if @has_arrow { "Your arrow: {wording.velocity(aim)}" } else { "No arrow yet" }
    </figcaption>
  </figure>
  <p class="studying" class.active={studied is not none} role="status">
    {study_caption(round, studied, aim)}
  </p>
  <div class="tools">
    <button
      disabled={studied is none or not @has_arrow}
      on.click={if studied is some(place) { on.move(:chalk(place, aim)) }}
    >
      "Chalk it"
    </button>
    <button
      disabled={not @can_rub_out}
      on.click={if studied is some(place) { on.move(:rub_out(place)) }}
    >
      "Rub out"
    </button>
    <button
      disabled={not can_aim_at(@lines)}
      on.click={if best_fit(@lines) is some(best) { on.steer(:jump(best)) }}
    >
      "Aim at my chalk"
    </button>
  </div>
  <div class="notes">
    <h3>"Which way is the sheet really sliding?"</h3>
    <ol class="steps">
      <li>"Drag an arrow, longer for faster. Lights drift over the board to match it."</li>
      <li>"Press an open slot to study it. When the bars keep pace with its stripes, chalk it."</li>
      <li>"Chalk two or more, and aim at your chalk. It’s free, and it rubs out."</li>
      <li>"In doubt? Open another slot, for one point."</li>
    </ol>
  </div>
  <footer>
    <p class="stake">
      "Worth up to " <strong>{wording.points(best_aim - round.bought.size)}</strong>
    </p>
    <button class="primary" disabled={not @has_arrow} on.click={on.move(:answer(aim))}>
      <Icon name={icons.arrow_up_from_line}/>"Lift the board"
    </button>
  </footer>
}

fn study_caption(round: Round, studied: Place?, aim: Arrow) -> Text {
  place = studied else return "Press an open slot to study it"
  if aim == Vector {} { return "Slot {letter(place)} needs an arrow" }
  "Slot {letter(place)} {wording.stripe_speed(round.puzzle.slots[place].stripe_speed(aim))}"
}

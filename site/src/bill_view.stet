// The last screen of a game.
import browser
import icons { Icon }
import extra/data_table
import widgets/toasts
import ./arrow { top_speed }
import ./bill
import ./dealer { GameNumber }
import ./dial_parts { ArrowMark, Legend }
import ./game { Game, best_total }
import ./round { Round }
import ./wording { signed }

pub view Bill(number: GameNumber, game: Game, on.play_again) {
  <section class="bill">
    <header>
      <p class="eyebrow">"Your bill for game {number}"</p>
      <h2 tabindex="-1" autofocus>{bill.rank(game.total())}</h2>
      <p class="total"><strong>{signed(game.total())}</strong> " of {best_total} points"</p>
    </header>
    <div class="cameos">
      for i, round in game.rounds key i { <Cameo round={round} position={i + 1}/> }
    </div>
    <Legend truth="The sheet" player="You"/>
    <Items lines={bill.lines(game)}/>
    if bill.needs_chalk_note(game) { <p class="footnote">{bill.chalk_note}</p> }
    <footer>
      <button on.click={await copy_result(number, game)}>
        <Icon name={icons.clipboard}/>"Copy result"
      </button>
      <button class="primary" on.click={on.play_again()}>
        <Icon name={icons.scissors}/>"Play another game"
      </button>
    </footer>
  </section>
}

fn copy_result(number: GameNumber, game: Game) {
  link = "{window.origin}{window.location.pathname}?game={number}"
  if await Clipboard.write(bill.summary(number, game, link)) {
    toasts.show("Copied, with a link to the same five windows.", kind: :success)
  } else {
    show_failure("This browser wouldn’t copy it. The link is {link}")
  }
}

// Each of these has to be dismissed, so another try doesn't repeat the one that's showing.
fn show_failure(text: Str) {
  showing = document.query_selector(".toast[data-kind=error] > span")?.text_content
  if showing != text { toasts.show(text, kind: :error, duration: 0s) }
}

// A round's two arrows, in miniature.
view Cameo(round: Round, position: Int) {
  <svg
    viewBox="-102 -102 204 204"
    role="img"
    aria-label="Your arrow and the true one, in window {position}"
  >
    <circle class="disc" r={top_speed}/>
    <ArrowMark tip={round.puzzle.motion} owner={:truth} weight={2.2}/>
    if round.answer is some(answer) { <ArrowMark tip={answer} owner={:player} weight={2.2}/> }
    <circle r="5"/>
  </svg>
}

view Items(lines: List<bill.Line>) {
  live columns = [
    data_table.column("window", "Window", sortable: false),
    data_table.column("misled_by", "Misled by", sortable: false),
    data_table.column("miss", "mm/s out", sortable: false, numeric: true),
    data_table.column("aim", "Aim", sortable: false, numeric: true),
    data_table.column("slots", "Slots", sortable: false, numeric: true),
    data_table.column("points", "Points", sortable: false, numeric: true),
  ]
  live table = data_table.table(lines, line => line.window, @columns)

  <data_table.Table table={@table} label="Your five windows" cards={false} class="items">
    view cell(line, field) {
      match field {
        "slots" => "{signed(line.slots)}"
        "points" => <b>{bill.marked_points(line.points, line.used_chalk)}</b>
        else => "{@table.cell_text(line, field)}"
      }
    }
  </data_table.Table>
}

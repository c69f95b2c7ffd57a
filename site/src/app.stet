import icons { Icon }
import site
import widgets/shortcuts
import widgets/toasts
import ./address
import ./bill_view { Bill }
import ./help_view { Help }
import ./level { Level }
import ./round_view { RoundScreen }
import ./saving
import ./second_press
import ./session
import ./wording { signed }

const config = site.Config { base: "./" }

// Nothing but a move changes what's saved.
claim never uses Storage.set except [saving.record]

type Shortcut = undo

const commands = [shortcuts.Command { id: Shortcut.undo, label: "Undo", keys: "mod+z" }]

view Page() {
  var shows_help = false
  var listener = shortcuts.Listener()

  // There's no redo, so a key that's held down is only one press.
  fn hear(key: KeyEvent) {
    if @shows_help { return }
    if @listener.press(key, commands) is some(:undo) and not key.repeat { session.undo() }
  }

  // A double click is told by when its presses began, so second_press has to hear of each one.
  <div
    id="top"
    class="shop light"
    on.keydown={hear(event)}
    on.pointerdown={second_press.note_press(event)}
  >
    if saving.is_ready {
      <Sign shows_help={edit @shows_help}/>
      <main>
        if session.game.rounds.get(session.game.current) is some(round) {
          <RoundScreen
            key="{address.number}-{session.game.current}"
            round={round}
            level={Level.all[session.game.current]}
            aim={session.aim}
            can_undo={session.can_undo}
            on.move={session.play(value)}
            on.steer={session.steer(value)}
            on.undo={session.undo()}
          />
        } else {
          <Bill
            number={address.number}
            game={session.game}
            on.play_again={address.start_another()}
          />
        }
      </main>
    }
    <toasts.ToastList/>
  </div>
}

view Sign(edit shows_help: Bool) {
  <header class="sign">
    <div class="pole" aria-hidden="true"></div>
    <h1>"Behind the Barber’s Window"</h1>
    if address.number == address.todays_number {
      <p class="game-name">"Today’s game"</p>
    } else {
      <a class="today" href="?game={address.todays_number}">"Play today's game"</a>
      <p class="game-name">"Game {address.number}"</p>
    }
    <p class="score">"Score " <strong>{signed(session.game.total())}</strong></p>
    <button class="how" aria-label="How it works" on.click={@shows_help = true}>
      <Icon name={icons.circle_question_mark}/><span>"How it works"</span>
    </button>
  </header>
  if @shows_help { <Help on.close={@shows_help = false}/> }
}

// One round: the window, and the card beside it.
import ./aiming_view { Aiming }
import ./arrow { Arrow }
import ./debrief_view { Debrief }
import ./game { Move }
import ./level { Level }
import ./round { Round }
import ./vector { Vector }
import ./window_view { ShopWindow }

// This shows one round, so give it a key that changes with the round.
pub view RoundScreen(round: Round, level: Level, on.move: Move) {
  var aim: Arrow = Vector {}

  // On a phone, the button for this is well below the window.
  fn go_on() {
    Window.scroll_to("top")
    on.move(:go_on)
  }

  <div class="round">
    <ShopWindow round={round} aim={round.answer else @aim} on.buy={on.move(:buy(value))}/>
    <section class="paper" class.aiming={not round.is_over()}>
      if round.answer is some(answer) {
        <Debrief round={round} level={level} answer={answer} on.go_on={go_on()}/>
      } else {
        <Aiming round={round} level={level} aim={edit @aim} on.lift={on.move(:answer(@aim))}/>
      }
    </section>
  </div>
}

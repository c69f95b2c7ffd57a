// One round: the window, and the card beside it.
import ./aiming_view { Aiming }
import ./arrow { Arrow }
import ./debrief_view { Debrief }
import ./draft { Gesture }
import ./game { Move }
import ./level { Level }
import ./round { Round }
import ./sheet { Place }
import ./window_view { ShopWindow }

// This shows one round, so give it a key that changes with the round.
pub view RoundScreen(
  round: Round,
  level: Level,
  aim: Arrow,
  can_undo: Bool,
  on.move: Move,
  on.steer: Gesture,
  on.undo,
) {
  var pressed: Place? = none

  // The answer ends the studying. So may another tab's moves, if they leave the slot shut again.
  live studied: Place? = if @pressed is some(place) and round.can_chalk(place) {
    place
  } else {
    none
  }

  task forget_press {
    run while @pressed != @studied

    @pressed = none
  }

  // Chalking or rubbing out ends the studying, which disables the button that had the focus.
  fn play(move: Move) {
    if move is :chalk(place, _) | :rub_out(place) {
      @pressed = none
      Window.focus("study-{place}")
    }

    on.move(move)
  }

  // On a phone, the button for this is well below the window.
  fn go_on() {
    Window.scroll_to("top")
    on.move(:go_on)
  }

  <div class="round">
    <ShopWindow
      round={round}
      aim={round.answer else aim}
      studied={@studied}
      can_undo={can_undo}
      on.buy={on.move(:buy(value))}
      on.study={@pressed = if @studied == value { none } else { value }}
      on.undo={on.undo()}
    />
    <section class="paper" class.aiming={not round.is_over()}>
      if round.answer is some(answer) {
        <Debrief round={round} level={level} answer={answer} on.go_on={go_on()}/>
      } else {
        <Aiming
          round={round}
          level={level}
          aim={aim}
          studied={@studied}
          on.move={play(value)}
          on.steer={on.steer(value)}
        />
      }
    </section>
  </div>
}

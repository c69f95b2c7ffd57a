// One round: the window, and beside it the card on which the player answers.
import ./arrow { Arrow }
import ./dial_view { Dial }
import ./game { Move, round_count }
import ./level { Level, hint }
import ./round { Round, best_aim }
import ./vector { Vector }
import ./window_view { ShopWindow }
import ./wording

pub view RoundScreen(round: Round, level: Level, on.move: Move) {
  var aim: Arrow = Vector {}

  <div class="round">
    <ShopWindow round={round} aim={@aim} on.buy={on.move(:buy(value))}/>
    <section class="paper">
      <header>
        <p class="eyebrow">"Window {Int(level) + 1} of {round_count}"</p>
        <h2>{level.title}</h2>
        <p class="hint">{hint(level)}</p>
      </header>
      <Aiming round={round} aim={edit @aim}/>
    </section>
  </div>
}

view Aiming(round: Round, edit aim: Arrow) {
  <figure>
    <Dial aim={edit @aim}/>
    <figcaption role="status">
      if @aim == Vector {} { "No arrow yet" } else { "Your arrow: {wording.velocity(@aim)}" }
    </figcaption>
  </figure>
  <div class="notes">
    <h3>"Which way is the sheet really sliding?"</h3>
    <ol class="steps">
      <li>"Drag an arrow for its direction. A longer arrow is faster."</li>
      <li>
        "Lights drift over the board as your arrow says. Make them keep pace with every slot."
      </li>
      <li>"In doubt? Open another slot, for one point."</li>
    </ol>
  </div>
  <footer>
    <p class="stake">
      "Worth up to " <strong>{(best_aim - round.bought.size).with_noun("point")}</strong>
    </p>
  </footer>
}

import ./session
import ./window_view { ShopWindow }
import ./wording { signed }

view Page() {
  <div class="shop light">
    <Sign/>
    <main>
      if session.game.rounds.get(session.game.current) is some(round) {
        <ShopWindow round={round} on.buy={session.play(:buy(value))}/>
      }
    </main>
  </div>
}

view Sign() {
  <header class="sign">
    <div class="pole" aria-hidden="true"></div>
    <h1>"Behind the Barber’s Window"</h1>
    <p class="score">"Score " <strong>{signed(session.game.total())}</strong></p>
  </header>
}

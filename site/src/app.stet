import ./game
import ./hands { Handle }
import ./panels/desk { Desk }
import ./picture/stage { Stage }

fn press(event: KeyEvent) {
  if event.key != " " { return }
  event.prevent_default()
  hands.hold(:key(event.key))
}

view Page() {
  <main on.keydown={press(event)} on.keyup={hands.release(:key(event.key))}>
    <h1>"Notes on the Clothesline"</h1>
    <p class="hint">{game.tonight.hint}</p>
    <div class="play">
      <div class="picture"><Handle><Stage attempt={game.attempt}/></Handle></div>
      <Desk/>
    </div>
  </main>
}

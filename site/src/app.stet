import ./game
import ./hands { Handle }
import ./picture/stage { Stage }

fn press(event: KeyEvent) {
  if event.key != " " { return }
  event.prevent_default()
  hands.hold(:key(event.key))
}

view Page() {
  <main on.keydown={press(event)} on.keyup={hands.release(:key(event.key))}>
    <h1>"Notes on the Clothesline"</h1>
    <Handle><Stage attempt={game.attempt}/></Handle>
  </main>
}

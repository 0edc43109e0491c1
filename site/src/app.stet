import ./game
import ./hands { Handle }
import ./panels/desk { Desk }
import ./panels/letters { Letters }
import ./panels/masthead { Masthead }
import ./panels/verdict { Verdict }
import ./picture/frame
import ./picture/stage { Stage }
import ./rules/aim { Aim }
import ./rules/album { Album }
import ./rules/crossing { Crossing }
import ./rules/evening { Evening }
import ./rules/gossip
import ./rules/hearts
import ./rules/plot
import ./rules/rumor { Rumor }
import ./rules/safety { Checked }

// No try begins in a courtyard that hasn't been checked.
claim never uses Crossing.new except [Checked.crossing, safety.check, plot.plants]

// Whatever goes into the album is what the rules made of a try.
claim before Album.record(_, _, won, scraps) {
  any hearts.earned(attempt, _) returned earned {
    won == earned
      and any gossip.overheard(source) returned heard { source == attempt and scraps == heard }
  }
}

claim before Album.plant(_, _, won) {
  any Rumor.thimble(_, _) returned judged { judged == won }
}

// Only a person's own ordinary try is recorded, and only their own rumor try plants.
claim never uses Album.record except [game.save_hearts]
claim before game.save_hearts() { game.aim is :secrecy and not game.is_demonstration }

claim never uses Album.plant except [game.save_thimble]

claim before game.save_thimble(won) {
  game.aim is :planting(plot)
    and plot.rumor.thimble(game.attempt) == won
    and not game.is_demonstration
}

live space_hauls = not game.shows_verdict

fn press(event: KeyEvent) {
  hands.press_key(event, @space_hauls)
  if event.key is "r" | "R" and not (event.ctrl or event.meta) { game.start_over() }
}

table hint(aim: Aim, is_demonstration: Bool, tonight: Evening) -> Str {
  :secrecy     | false | _ => tonight.hint
  :secrecy     | true  | _ => "Here is one safe way across. Press at any time to take your own turn."
  :planting(_) | false | _ => "Let the neighbors read each ringed word, but no blacked-out secret."
  :planting(_) | true  | _ => "Here is one way to plant it. Press at any time to take your own turn."
}

view Page() {
  <main
    id="top"
    style.--picture-shape="{frame.width} / {frame.height}"
    on.keydown={press(event)}
    on.keyup={hands.release_key(event, @space_hauls)}
  >
    <Masthead/>
    <p class="hint" role="status">{hint(game.aim, game.is_demonstration, game.tonight)}</p>
    <div class="play">
      <div class="picture">
        <Handle>
          <Stage attempt={game.attempt} aim={game.aim}/>
        </Handle>
      </div>
      if game.shows_verdict { <Verdict/> } else { <Desk/> }
    </div>
    if game.shows_letters { <Letters/> }
  </main>
}

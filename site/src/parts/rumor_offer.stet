// The way into and out of a rumor try.
import ../game
import ../offers

pub view RumorOffer(number: Int) {
  live offer = offers.offer(number)

  match @offer {
    :unearned => {}
    :checking => <p class="offer">"Thinking up a rumor…"</p>
    :no_rumor => <p class="offer">"This evening has no rumor to plant."</p>
    :ready(plot) => <button on.click={game.plant_rumor(number, plot)}>"Plant a rumor"</button>
  }
}

pub view RumorSwitch() {
  if game.is_rumor_try {
    <button on.click={game.leave_rumor()}>"Leave the rumor"</button>
  } else {
    <RumorOffer number={game.tonight.number}/>
  }
}

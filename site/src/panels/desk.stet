// What's under the picture: both notes at a size that can be read, the rope and the clock.
import icons { Icon }
import ../game
import ../hands { HaulButton }
import ../offers
import ../parts/note_card { NoteCard }
import ../parts/rumor_offer { RumorSwitch }
import ../rules/routine
import ./tally { Tally }

pub view Desk() {
  live has_switch = game.is_rumor_try or offers.offer(game.tonight.number) is not :unearned

  <div class="desk" class.has-switch={@has_switch}>
    <NoteCard attempt={game.attempt} strand={:upper} aim={game.aim}/>
    <div class="controls">
      <div class="rope">
        <HaulButton id="haul" class="primary" class.held={game.is_hauling}>
          if game.is_demonstration { "Take my turn" } else { "Hold to haul" }
          <kbd aria-hidden="true">"Space"</kbd>
        </HaulButton>
      </div>
      if @has_switch { <div class="rumor-switch"><RumorSwitch/></div> }
      match game.aim {
        :secrecy => <SupperClock/>
        :planting(plot) => <Tally rumor={plot.rumor} attempt={game.attempt}/>
      }
    </div>
    <NoteCard attempt={game.attempt} strand={:lower} aim={game.aim}/>
  </div>
}

view SupperClock() {
  bell = game.tonight.checked.bell()

  <p class="clock" class.late={game.is_past_bell}>
    <span class="elapsed">"{routine.seconds(game.attempt.elapsed)} s"</span>
    <span class="bell"><Icon name={icons.bell}/>"Supper bell at {bell / routine.second} s"</span>
  </p>
}

// The evening that's being played, and the clock that drives it.
import browser
import storage
import ./hands
import ./rules/aim { Aim }
import ./rules/album { Album }
import ./rules/crossing { Crossing }
import ./rules/evening { Evening }
import ./rules/gossip
import ./rules/hearts
import ./rules/plot { Plot }
import ./rules/routine
import ./rules/rumor { Thimble }

const tick_ms = 1000.0 / F64(routine.second)

// A hidden tab gets no frames, so a longer gap than this counts as a pause.
const longest_frame_ms = 100.0

// A try begins this many ticks before a good moment to set out, so nobody waits long for one.
const player_lead = 3 * routine.second
const demonstration_lead = routine.second

live saved = storage.slot("album", Album())
pub live memories = @saved.value

pub var tonight = Evening(@memories.latest())
pub var attempt = @tonight.checked.crossing(player_lead)
pub var is_demonstration = false
pub var shows_verdict = false
pub var shows_letters = false

pub var aim: Aim = :secrecy
pub live is_rumor_try = @aim is :planting(_)
pub live is_success = @aim.is_met_by(@attempt)

// A rumor try has no bell.
pub live is_past_bell = @aim is :secrecy and @attempt.elapsed > @tonight.checked.bell()

pub live hearts_won = hearts.earned(@attempt, @tonight.checked.bell())
pub live can_go_on = @tonight.number < @memories.latest()

live plan = match @aim {
  :secrecy => @tonight.checked.plan
  :planting(plot) => plot.plan()
}

pub live is_hauling = if @is_demonstration { @plan.says_haul(@attempt) } else { hands.is_holding }

pub fn visit(number: Int) {
  @tonight = Evening(number)
  leave_rumor()
}

pub fn plant_rumor(number: Int, plot: Plot) {
  close_letters()
  if number != @tonight.number { @tonight = Evening(number) }
  @aim = :planting(plot)
  start_over()
}

pub fn leave_rumor() {
  @aim = :secrecy
  start_over()
}

pub fn start_over() { begin(player_lead, false) }

// Plays the crossing that the courtyard, or the rumor, was checked with.
pub fn demonstrate() { begin(demonstration_lead, true) }

task take_over {
  run while @is_demonstration and hands.is_holding

  start_over()
}

fn begin(lead: Int, follows_plan: Bool) {
  @attempt = match @aim {
    :secrecy => @tonight.checked.crossing(lead)
    :planting(plot) => plot.crossing(lead)
  }

  @is_demonstration = follows_plan
  @shows_verdict = false
  hands.release_all()

  // In a short window, the last verdict may have scrolled some of the neighbors off the screen.
  Window.scroll_to("top")
}

// A reload begins a try too, so the browser mustn't go back to where the page was scrolled.
task load_at_top { window.history.scroll_restoration = :manual }

// The courtyard stands still while the letters are open.
pub fn open_letters() {
  @shows_letters = true
  hands.release_all()
}

pub fn close_letters() { @shows_letters = false }

task finish {
  run while @attempt.has_arrived()

  if not @is_demonstration { remember() }

  // The sweethearts get a moment with their notes before the verdict covers them.
  await sleep(1s)
  await until not @shows_letters
  if @is_demonstration { start_over() } else { @shows_verdict = true }
}

fn remember() {
  match @aim {
    :secrecy => save_hearts()
    :planting(plot) => if plot.rumor.thimble(@attempt) is some(won) { save_thimble(won) }
  }
}

pub fn save_hearts() {
  (number, ended) = (@tonight.number, @attempt)
  (won, scraps) = (hearts.earned(ended, @tonight.checked.bell()), gossip.overheard(ended))
  @saved.change(it => it.record(number, won, scraps))
}

pub fn save_thimble(won: Thimble) {
  number = @tonight.number
  @saved.change(it => it.plant(number, won))
}

task keep_time {
  run while not @attempt.has_arrived() and not @shows_letters

  // Starting halfway through a tick stops an uneven frame from getting no ticks, or two.
  var unspent_ms = tick_ms / 2.0
  var last_frame = await Window.next_frame()
  loop {
    now = await Window.next_frame()
    unspent_ms += min(now - last_frame, longest_frame_ms)
    last_frame = now
    while unspent_ms >= tick_ms {
      unspent_ms -= tick_ms
      @attempt.tick(@is_hauling)
    }
  }
}

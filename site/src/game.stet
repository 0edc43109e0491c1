// The evening that's being played, and the clock that drives it.
import ./hands
import ./rules/crossing { Crossing }
import ./rules/evening { Evening }
import ./rules/routine

const tick_ms = 1000.0 / F64(routine.second)

// A hidden tab gets no frames, so a longer gap than this counts as a pause.
const longest_frame_ms = 100.0

pub var tonight = Evening(1)
pub var attempt = Crossing(@tonight.checked.courtyard)

pub live is_hauling = hands.is_holding and not @attempt.has_arrived()

task keep_time {
  run while not @attempt.has_arrived()

  // Starting halfway through a tick stops an uneven frame from getting no ticks, or two.
  var unspent_ms = tick_ms / 2.0
  var last_frame = await Window.next_frame()
  loop {
    now = await Window.next_frame()
    unspent_ms += min(now - last_frame, longest_frame_ms)
    last_frame = now
    while unspent_ms >= tick_ms {
      unspent_ms -= tick_ms
      @attempt.tick(@is_hauling)
    }
  }
}

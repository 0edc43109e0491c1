// Time passes in ticks, and everything in a courtyard repeats after one round.

pub const second = 60
pub const round = 12 * second

// This rounds up to a tenth, so that a time just after the bell never reads as the bell's own.
pub fn seconds(ticks: Int) -> Text {
  tenths = (ticks * 10).ceil_div(second)
  "{tenths / 10}.{tenths % 10}"
}

// How far the courtyard is through its round.
pub type Phase = Int where 0 <= it < round

pub fn after(phase: Phase, ticks: Int) -> Phase { (phase + ticks).floor_mod(round) }

// When a pair of shutters is open. The period divides the round, so the beat never skips.
pub data Routine { period: Int, opens_at: Int, open_for: Int }
  where 0 < open_for < period and round % period == 0

pub fn Routine.since_opening(self, phase: Phase) -> Int { (phase - @opens_at).floor_mod(@period) }

pub fn Routine.is_open(self, phase: Phase) -> Bool { @since_opening(phase) < @open_for }

// In every period, the shutters are open for the first `open_for` ticks, and shut for the rest.
pub proof fn shutters_keep_their_hours(routine: Routine, phase: Phase, periods: Int, ticks: Int) {
  require 0 <= ticks < routine.period
  require phase == routine.opens_at + periods * routine.period + ticks
  claim routine.is_open(phase) == (ticks < routine.open_for)
}

// Shutters rattle for a second before they open.
pub fn Routine.is_stirring(self, phase: Phase) -> Bool {
  not @is_open(phase) and @period - @since_opening(phase) <= second
}

// A steady slide out to `distance` and back, of a sweeping gaze or a sheet that's being reeled.
pub data Swing { distance: Int = 0, period: Int = round } where period > 0 and round % period == 0

pub fn Swing.offset(self, phase: Phase) -> Int {
  ticks = phase % @period
  @distance * 2 * min(ticks, @period - ticks) / @period
}

// A courtyard can be played only once it comes with a safe crossing.
import ./courtyard { Courtyard }
import ./crossing { Crossing }
import ./routine { Phase, round, second }

// Wait for the phase `start`, and then haul or rest at each tick as `hauls` says.
pub data Plan { start: Phase, hauls: List<Bool> }

pub fn Plan.stops(self) -> Int {
  var count = 0
  for tick in 1..@hauls.size {
    if @hauls[tick - 1] and not @hauls[tick] { count += 1 }
  }

  count
}

// Whether someone who has followed the plan so far should haul at the next tick.
pub fn Plan.says_haul(self, crossing: Crossing) -> Bool {
  if crossing.hauled == 0 { crossing.phase == @start } else { @hauls.get(crossing.elapsed) == true }
}

// Plays the plan by the same rules as a person's own try.
pub fn rehearse(courtyard: Courtyard, plan: Plan) -> Crossing {
  var crossing = Crossing(courtyard, phase: plan.start)
  for is_hauling in plan.hauls { crossing.tick(is_hauling) }
  crossing
}

pub type Checked { pub readonly courtyard: Courtyard, pub readonly plan: Plan }
  // The notes can wait at the balconies for as long as they like, so the plan is never missed.
  claim every phase in 0..round { not @courtyard.exposes(0, phase) }
  claim rehearse(@courtyard, @plan).has_arrived()
  claim rehearse(@courtyard, @plan).glimpses.is_empty()

pub fn check(take courtyard: Courtyard, take plan: Plan) -> Checked? {
  for phase in 0..round {
    if courtyard.exposes(0, phase) { return none }
  }

  outcome = rehearse(courtyard, plan)
  if not outcome.has_arrived() or not outcome.glimpses.is_empty() { return none }
  Checked { courtyard, plan }
}

// A fresh crossing, `lead` ticks before the plan would set out.
pub fn Checked.crossing(self, lead: Int) -> Crossing {
  Crossing(@courtyard, phase: routine.after(@plan.start, -lead))
}

// The bell rings this many ticks after the first haul, which leaves the plan some time to spare.
pub fn Checked.bell(self) -> Int {
  claim result >= @plan.hauls.size + 2 * second

  (@plan.hauls.size.ceil_div(second) + 2) * second
}

// A courtyard can be played only once it comes with a safe crossing.
import ./courtyard { Courtyard }
import ./crossing { Crossing }
import ./line { Hauled }
import ./routine { Phase, round, second }

// Wait for the phase `start`, and then haul or rest at each tick as `hauls` says.
pub data Plan { start: Phase, hauls: List<Bool> }

pub fn Plan.stops(self) -> Int {
  var count = 0
  for tick in 1..@hauls.size {
    if @hauls[tick - 1] and not @hauls[tick] { count += 1 }
  }

  count
}

// Whether someone who has followed the plan so far should haul at the next tick.
pub fn Plan.says_haul(self, crossing: Crossing) -> Bool {
  if crossing.hauled == 0 { crossing.phase == @start } else { @hauls.get(crossing.elapsed) == true }
}

// Where the plan has the line after so many ticks. This and the next two leave Crossing out, so
// that they can't share a mistake with it.
spec fn hauled_after(plan: Plan, ticks: Size) -> Hauled {
  require ticks <= plan.hauls.size

  min(plan.hauls[..ticks].count(is_hauling => is_hauling) * line.pace, line.travel)
}

spec fn phase_after(plan: Plan, ticks: Size) -> Phase { (plan.start + ticks) % round }

// Nobody can see any word after any of the plan's first `ticks` ticks, up to the one that arrives.
spec fn keeps_out_of_view(plan: Plan, courtyard: Courtyard, ticks: Size) -> Bool {
  require ticks <= plan.hauls.size

  every tick in 0..ticks {
    hauled_after(plan, tick) == line.travel
      or not courtyard.exposes(hauled_after(plan, tick + 1), phase_after(plan, tick + 1))
  }
}

// Plays the plan by the same rules as a person's own try.
pub fn rehearse(courtyard: Courtyard, plan: Plan) -> Crossing {
  claim result.hauled == hauled_after(plan, plan.hauls.size)
  claim result.elapsed <= plan.hauls.size
  claim if result.glimpses.is_empty() { keeps_out_of_view(plan, courtyard, plan.hauls.size) }

  var crossing = Crossing(courtyard, phase: plan.start)
  for tick, is_hauling in plan.hauls {
    // The crossing keeps in step with the plan, so each tick looks at just the place and time that
    // keeps_out_of_view asks about.
    invariant identical(crossing.courtyard, courtyard) and crossing.elapsed <= tick
    invariant crossing.hauled == hauled_after(plan, tick)
    invariant crossing.has_arrived() or crossing.phase == phase_after(plan, tick)
    invariant if crossing.glimpses.is_empty() { keeps_out_of_view(plan, courtyard, tick) }

    crossing.tick(is_hauling)
  }

  crossing
}

pub type Checked { pub readonly courtyard: Courtyard, pub readonly plan: Plan }
  // The notes can wait at the balconies for as long as they like, so the plan is never missed.
  claim every phase in 0..round { not @courtyard.exposes(0, phase) }
  claim rehearse(@courtyard, @plan).has_arrived()
  claim rehearse(@courtyard, @plan).glimpses.is_empty()
  // It's not just that nothing was recorded: the plan hauls all the way, with nothing ever in view.
  claim hauled_after(@plan, @plan.hauls.size) == line.travel
  claim keeps_out_of_view(@plan, @courtyard, @plan.hauls.size)

pub fn check(take courtyard: Courtyard, take plan: Plan) -> Checked? {
  claim if result is some(checked) { checked.courtyard == courtyard and checked.plan == plan }

  for phase in 0..round {
    if courtyard.exposes(0, phase) { return none }
  }

  outcome = rehearse(courtyard, plan)
  if not outcome.has_arrived() or not outcome.glimpses.is_empty() { return none }
  Checked { courtyard, plan }
}

// A fresh crossing, `lead` ticks before the plan would set out.
pub fn Checked.crossing(self, lead: Int) -> Crossing {
  claim identical(result.courtyard, @courtyard)
  claim result.hauled == 0 and result.elapsed == 0 and result.glimpses.is_empty()
  claim (result.phase + lead).floor_mod(round) == @plan.start

  Crossing(@courtyard, phase: routine.after(@plan.start, -lead))
}

// The bell rings this many ticks after the first haul, which leaves the plan some time to spare.
pub fn Checked.bell(self) -> Int {
  claim result >= @plan.hauls.size + 2 * second

  // It's a whole number of seconds, since that's how the page shows it.
  claim result < @plan.hauls.size + 3 * second and result % second == 0

  (@plan.hauls.size.ceil_div(second) + 2) * second
}

// A rumor can be offered only once it comes with a fair way to plant it.
import ./courtyard { Courtyard }
import ./crossing { Crossing }
import ./gossip { spelling }
import ./line
import ./routine { round, second }
import ./rumor { Rumor }
import ./safety { Checked, Plan }

// Any one press or release may come this many ticks early or late.
pub const slack = second / 10

// `turns` are the ticks at which the rope is pressed, released, pressed and so on, counted from the
// start of a round. The last press is held until the notes arrive.
pub fn plan_of(turns: [Int]) -> Plan {
  first = turns.min() else panic("there's no press")
  last = turns.max() else panic("there's no press")
  ticks = last - first + line.travel / line.pace
  Plan {
    start: routine.after(0, first),
    hauls: List.filled_by(ticks, tick => turns.count(turn => turn <= first + tick) % 2 == 1),
  }
}

pub fn nudged(turns: [Int], which: Int, ticks: Int) -> List<Int> {
  claim result.size == turns.size
  claim every i, turn in turns {
    result[i] == if i == which { turn + ticks } else { turn }
  }

  List.filled_by(turns.size, i => if i == which { turns[i] + ticks } else { turns[i] })
}

pub fn plants(courtyard: Courtyard, rumor: Rumor, turns: [Int]) -> Bool {
  rumor.is_planted_by(safety.rehearse(courtyard, plan_of(turns)))
}

// It has two or three words and one or two secrets, which are all different and all in the notes.
fn is_well_formed(courtyard: Courtyard, rumor: Rumor) -> Bool {
  written = (courtyard.upper_note.words + courtyard.lower_note.words).map(it => spelling(it.text))
  chosen = (rumor.words + rumor.secrets).map(word => spelling(word))
  2 <= rumor.words.size <= 3
    and 1 <= rumor.secrets.size <= 2
    and chosen.all(word => written.has(word) and chosen.count(other => other == word) == 1)
}

pub fn is_forgiving(courtyard: Courtyard, rumor: Rumor, turns: [Int]) -> Bool {
  every which in 0..turns.size {
    every ticks in -slack..=slack { plants(courtyard, rumor, nudged(turns, which, ticks)) }
  }
}

// From how many of a round's ticks just holding on plants it.
fn lucky_starts(courtyard: Courtyard, rumor: Rumor) -> Int {
  List.filled_by(round, start => start).count(start => plants(courtyard, rumor, [start]))
}

pub type Plot {
  pub readonly checked: Checked,
  pub readonly rumor: Rumor,
  pub readonly turns: List<Int>,
}
  claim is_well_formed(@checked.courtyard, @rumor)
  claim plants(@checked.courtyard, @rumor, @turns)
  claim is_forgiving(@checked.courtyard, @rumor, @turns)
  claim lucky_starts(@checked.courtyard, @rumor) * 10 <= round

pub fn check(checked: Checked, rumor: Rumor, turns: [Int]) -> Plot? {
  claim if result is some(plot) {
    plot.checked == checked and plot.rumor == rumor and plot.turns == turns
  }

  courtyard = checked.courtyard
  if not is_well_formed(courtyard, rumor) or not plants(courtyard, rumor, turns) { return none }
  if not is_forgiving(courtyard, rumor, turns) { return none }
  if lucky_starts(courtyard, rumor) > round / 10 { return none }
  Plot { checked, rumor, turns }
}

pub fn Plot.plan(self) -> Plan { plan_of(@turns) }

// A fresh crossing, `lead` ticks before the plot's own plan would set out.
pub fn Plot.crossing(self, lead: Int) -> Crossing {
  claim identical(result.courtyard, @checked.courtyard)
  claim result.hauled == 0 and result.elapsed == 0 and result.glimpses.is_empty()
  claim (result.phase + lead).floor_mod(round) == @plan().start

  @checked.crossing(lead + @checked.plan.start - @plan().start)
}

// No rumor has a thimble that can't be won.
pub proof fn a_plot_wins_its_thimble(plot: Plot) {
  claim plot.rumor.thimble(safety.rehearse(plot.checked.courtyard, plot.plan())) is not none
}

// Searches for a fair way to plant one of several rumors. It tries crossings at random on a rough
// copy of the rules. Nothing here has to be trusted, since plot.stet rehearses whatever it finds.
import random { Rng }
import ./courtyard { Courtyard }
import ./crossing { reading_ticks }
import ./line { Strand }
import ./note { Word }
import ./planner { beat_ticks, beats, cell, last_step, step_length }
import ./plot { Plot }
import ./rumor { Rumor, is_among }
import ./safety { Checked }

const most_drafts = 15_000

// How many drafts are rehearsed by the real rules, for each rumor.
const longest_shortlist = 20

// A set of a courtyard's words, with one bit for each.
type Words = u32

fn words_where(courtyard: Courtyard, is_wanted: fn(Strand, Word) -> Bool) -> Words {
  var words: Words = 0, bit: Words = 1
  for strand in Strand.all {
    for word in courtyard.note(strand).words {
      if is_wanted(strand, word) { words |= bit }
      bit *= 2
    }
  }

  words
}

data Goal { rumor: Rumor, wanted: List<Words>, secrets: Words }

fn Goal.new(courtyard: Courtyard, rumor: Rumor) -> Goal {
  Goal {
    rumor,
    wanted: rumor.words.map(it => words_where(courtyard, (_, word) => is_among(word.text, [it]))),
    secrets: words_where(courtyard, (_, word) => is_among(word.text, rumor.secrets)),
  }
}

fn Goal.is_met(self, seen: Words) -> Bool {
  (seen & @secrets) == 0 and @wanted.all(copies => (seen & copies) != 0)
}

// What each neighbor can see, in each of the planner's cells.
data Outlook { views: List<List<Words>>, widest_first: List<Words>, notes: List<Words> }

fn Outlook.new(courtyard: Courtyard) -> Outlook {
  views = courtyard.neighbors.map(neighbor => {
    var cells = List.filled((last_step + 1) * beats, u32(0))
    for beat in 0..beats {
      phase = beat * beat_ticks
      if not neighbor.routine.is_open(phase) { continue }
      for step in 0..=last_step {
        cells[cell(step, beat)] = words_where(courtyard, (strand, word) => {
          courtyard.can_see(neighbor, word.spot(strand, step * step_length), phase)
        })
      }
    }

    cells
  })

  words = courtyard.upper_note.words + courtyard.lower_note.words
  order = List.filled_by(words.size, i => i).sorted_by(i => -words[i].width)
  notes = Strand.all.map(wanted => words_where(courtyard, (strand, _) => strand == wanted))
  Outlook { views, widest_first: order.map(i => u32(1) << i), notes }
}

fn Outlook.widest(self, words: Words) -> Words {
  @widest_first.first_where(word => (words & word) != 0) else 0
}

// Roughly which words get read, if the rope is pressed and released at these beats.
fn Outlook.guess(self, turns: [Int]) -> Words {
  var seen: Words = 0, busy_until = List.filled(@views.size, 0)
  var step = 0, beat = turns[0], taken = 0
  while step < last_step {
    if turns.get(taken) == beat { taken += 1 }
    step += taken % 2
    beat += 1
    place = cell(step, beat)
    for reader, cells in @views {
      fresh = cells[place] & ~seen
      if fresh == 0 { continue }
      if beat >= busy_until[reader] {
        seen |= @widest(fresh)
        busy_until[reader] = beat + reading_ticks / beat_ticks
      }

      for note in @notes {
        if (seen & note) == 0 { seen |= @widest(fresh & note) }
      }
    }
  }

  seen
}

fn Outlook.seems_forgiving(self, goal: Goal, turns: [Int]) -> Bool {
  every which in 0..turns.size {
    [-1, 1].all(beat => goal.is_met(@guess(plot.nudged(turns, which, beat))))
  }
}

// No haul or stop is shorter than this many beats, so that a hand can follow it.
const shortest_spell = 4
const longest_stop = 70

fn draft(edit rng: Rng, stops: Int) -> List<Int> {
  spare_steps = last_step - (stops + 1) * shortest_spell
  places = List.filled_by(stops, _ => rng.below(spare_steps + 1)).sorted()
  var beat = rng.below(beats), behind = 0
  var turns: List<Int> = [beat]
  for place in places {
    beat += place - behind + shortest_spell
    turns.push(beat)
    beat += rng.between(shortest_spell, longest_stop)
    turns.push(beat)
    behind = place
  }

  turns
}

// Gives the first of the rumors that it finds a way to plant, with its simplest way.
pub fn hatch(checked: Checked, rumors: [Rumor]) -> Plot? {
  claim if result is some(found) { found.checked == checked }

  outlook = Outlook(checked.courtyard)
  var rng = random.new(0)
  var drafts = List.filled_by(most_drafts, i => draft(edit rng, 1 + i % 3))
  drafts.sort_by(turns => (turns.size, turns[turns.size - 1] - turns[0]))
  guesses = drafts.map(turns => outlook.guess(turns))
  dashes = List.filled_by(beats, start => outlook.guess([start]))

  for rumor in rumors {
    goal = Goal(checked.courtyard, rumor)
    if dashes.count(seen => goal.is_met(seen)) >= beats / 10 { continue }

    var shortlist = List<List<Int>>()
    for i, turns in drafts {
      if not goal.is_met(guesses[i]) or not outlook.seems_forgiving(goal, turns) { continue }
      shortlist.push(turns.map(beat => beat * beat_ticks))
      if shortlist.size == longest_shortlist { break }
    }

    // The whole check is slow, and what's left of it doesn't depend on the draft.
    turns =
      shortlist.first_where(it => plot.is_forgiving(checked.courtyard, rumor, it)) else continue
    if plot.check(checked, rumor, turns) is some(found) { return found }
  }

  none
}

import ./courtyard { Courtyard }
import ./crossing { Crossing }
import ./hearts
import ./line { Strand }
import ./note
import ./routine { Phase, round }
import ./rumor { Rumor }
import ./safety { Plan }

test "no chapter can be crossed unseen just by holding on" {
  courtyard = Evening(each(1..=9)).checked.courtyard
  for start in 0..round by 3 {
    dash = Plan { start, hauls: List.filled(420, true) }
    expect not safety.rehearse(courtyard, dash).glimpses.is_empty()
  }
}

test "each chapter's plan still works a twentieth of a second early or late" {
  checked = Evening(each(1..=9)).checked
  plan = Plan { ..checked.plan, start: routine.after(checked.plan.start, each(-3, 3)) }
  expect safety.rehearse(checked.courtyard, plan).glimpses.is_empty()
}

fn fits_its_paper(written: note.Note) -> Bool {
  written.words.all(word => {
    word.middle.x.abs() + word.width / 2 <= note.width / 2 - 3 and word.middle.y <= note.height - 8
  })
}

test "every note fits its paper" {
  strand = each(Strand.upper, Strand.lower)
  for chapter in story.chapters { expect fits_its_paper(chapter.courtyard.note(strand)) }
  for number in 10..1011 { expect fits_its_paper(ever_after.note(number, strand)) }
}

test "every evening comes with a crossing that wins every heart" {
  set_time_limit(2m)
  for number in 1..60 {
    checked = Evening(number).checked
    outcome = safety.rehearse(checked.courtyard, checked.plan)
    expect hearts.earned(outcome, checked.bell()).count() == 3
  }
}

test "an invented evening depends only on its number" {
  expect Evening(10) == Evening(10)
  expect Evening(10).checked.courtyard.neighbors != Evening(12).checked.courtyard.neighbors
  expect Evening(10).title == "The Bicycle"
  expect Evening(10).checked.courtyard.upper_note.text() == "Lend me your shameless bicycle."
}

// The picture draws only those who are at a window, and tells them apart by who they are.
fn expect_everyone_at_home(courtyard: Courtyard) {
  eyes = courtyard.neighbors.map(it => it.gaze.eye)
  expect eyes.all(eye => eye.x is 300 | 450 | 600 | 750 | 900 and eye.y is 150 | 590)
  expect Set.of(eyes).size == eyes.size
  expect Set.of(courtyard.neighbors.map(it => it.who)).size == eyes.size
}

// This follows the plan as "Show me" does, from some time before it sets out.
fn expect_a_perfect_demonstration(checked: Checked, lead: Phase) {
  var crossing = checked.crossing(lead)
  for _ in 0..lead + checked.plan.hauls.size { crossing.tick(checked.plan.says_haul(crossing)) }
  expect hearts.earned(crossing, checked.bell()).count() == 3
}

test "each chapter can be drawn, and demonstrated after any wait" {
  checked = Evening(each(1..=9)).checked
  expect_everyone_at_home(checked.courtyard)
  for lead in [0, 1, 60, round - 1] { expect_a_perfect_demonstration(checked, lead) }
}

test "an evening far in the future opens, and is fair" (later: u32, lead: Phase) {
  set_time_limit(3m)
  checked = Evening(10 + Int(later)).checked
  expect checked.courtyard.neighbors.size is 3 | 4
  expect checked.plan.stops() >= 2 and checked.bell() <= 20 * routine.second
  expect_everyone_at_home(checked.courtyard)
  expect_a_perfect_demonstration(checked, lead)
}

// A plain model of a rumor try, which shares no code with plot.stet or rumor.stet. The rope is
// pressed and released by turns.
fn plays_and_plants(courtyard: Courtyard, rumor: Rumor, turns: [Int]) -> Bool {
  var crossing = Crossing(courtyard, phase: turns[0].floor_mod(round))
  var now = turns[0], is_held = false
  while not crossing.has_arrived() {
    if turns.has(now) { is_held = not is_held }
    crossing.tick(is_held)
    now += 1
  }

  seen = crossing.glimpses.map(it => it.word.text.lower_ascii())
  rumor.words.all(word => has_a_copy(seen, word))
    and not rumor.secrets.any(word => has_a_copy(seen, word))
}

fn has_a_copy(seen: [Text], word: Str) -> Bool {
  ["", ".", ",", "!", "?"].any(mark => seen.has("{word.lower_ascii()}{mark}"))
}

fn expect_a_fair_rumor(found: Plot, number: Int) {
  courtyard = Evening(number).checked.courtyard
  for which in 0..found.turns.size {
    for ticks in [-6, 0, 6] {
      var turns = copy found.turns
      turns[which] += ticks
      expect plays_and_plants(courtyard, found.rumor, turns)
    }
  }

  dashes = List.filled_by(720, start => plays_and_plants(courtyard, found.rumor, [start]))
  expect dashes.count(is_planted => is_planted) <= 72

  // This follows the plan as "Show me" does.
  plan = found.plan()
  var crossing = found.crossing(60)
  for _ in 0..60 + plan.hauls.size { crossing.tick(plan.says_haul(crossing)) }
  expect found.rumor.is_planted_by(crossing)
}

test "every chapter has a fair rumor, and so do the first twenty invented evenings" {
  set_time_limit(2m)
  number = each(1..30)
  expect_a_fair_rumor(find_plot(number) else panic("it has no rumor"), number)
}

test "the first invented rumor is the haunted bicycle, and the first evening with none is the 42nd" {
  set_time_limit(2m)
  expect find_plot(10)?.rumor.words.join(" ") == "haunted bicycle"
  for number in 30..=42 { expect (find_plot(number) is none) == (number == 42) }
}

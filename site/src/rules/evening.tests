import ./hearts
import ./line { Strand }
import ./note
import ./routine { round }
import ./safety { Plan }

test "no chapter can be crossed unseen just by holding on" {
  courtyard = Evening(each(1..=9)).checked.courtyard
  for start in 0..round by 3 {
    dash = Plan { start, hauls: List.filled(420, true) }
    expect not safety.rehearse(courtyard, dash).glimpses.is_empty()
  }
}

test "each chapter's plan still works a twentieth of a second early or late" {
  checked = Evening(each(1..=9)).checked
  plan = Plan { ..checked.plan, start: routine.after(checked.plan.start, each(-3, 3)) }
  expect safety.rehearse(checked.courtyard, plan).glimpses.is_empty()
}

fn fits_its_paper(written: note.Note) -> Bool {
  written.words.all(word => {
    word.middle.x.abs() + word.width / 2 <= note.width / 2 - 3 and word.middle.y <= note.height - 8
  })
}

test "every note fits its paper" {
  strand = each(Strand.upper, Strand.lower)
  for chapter in story.chapters { expect fits_its_paper(chapter.courtyard.note(strand)) }
  for number in 10..1011 { expect fits_its_paper(ever_after.note(number, strand)) }
}

test "every evening comes with a crossing that wins every heart" {
  set_time_limit(2m)
  for number in 1..60 {
    checked = Evening(number).checked
    outcome = safety.rehearse(checked.courtyard, checked.plan)
    expect hearts.earned(outcome, checked.bell()).count() == 3
  }
}

test "an invented evening depends only on its number" {
  expect Evening(10) == Evening(10)
  expect Evening(10).checked.courtyard.neighbors != Evening(12).checked.courtyard.neighbors
  expect Evening(10).title == "The Bicycle"
  expect Evening(10).checked.courtyard.upper_note.text() == "Lend me your shameless bicycle."
}

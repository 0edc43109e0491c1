import ./line { Strand }
import ./note
import ./routine { round }
import ./safety { Plan }

test "no chapter can be crossed unseen just by holding on" {
  courtyard = Evening(each(1..=9)).checked.courtyard
  for start in 0..round by 3 {
    dash = Plan { start, hauls: List.filled(420, true) }
    expect not safety.rehearse(courtyard, dash).glimpses.is_empty()
  }
}

test "each chapter's plan still works a twentieth of a second early or late" {
  checked = Evening(each(1..=9)).checked
  plan = Plan { ..checked.plan, start: routine.after(checked.plan.start, each(-3, 3)) }
  expect safety.rehearse(checked.courtyard, plan).glimpses.is_empty()
}

test "every word fits on its paper" {
  courtyard = Evening(each(1..=9)).checked.courtyard
  for strand in Strand.all {
    for word in courtyard.note(strand).words {
      expect word.middle.x.abs() + word.width / 2 <= note.width / 2 - 3
      expect word.middle.y <= note.height - 8
    }
  }
}

import ./courtyard { Courtyard, Neighbor }
import ./note { Note }
import ./samples { bruna, run, yard }

test "two neighbors who look at once each bring their own words" {
  var crossing = Crossing(yard([bruna, Neighbor { ..bruna, who: :nino }], []), phase: 360)
  run(edit crossing, true, 210)
  expect overheard(crossing).is_empty()

  run(edit crossing, false, 300)
  scraps = overheard(crossing)
  expect scraps.map(it => it.text) == ["dove", "song", "good", "soup"]
  expect told_by(scraps, :nino).map(it => it.text) == ["song"]
  expect told_by(scraps, :bruna).map(it => it.text) == ["dove", "good", "soup"]
  expect told_by(scraps, :pia).is_empty()
}

test "a word loses its punctuation, and nothing else" {
  spoken =
    ["me?", "Yes!", "dear,", "aunt's", "I"].map(text => Scrap { text, teller: :pia }.spoken())
  expect spoken == ["me", "Yes", "dear", "aunt's", "I"]
}

test "a word is told as often as it's written, however long it hangs in view" {
  courtyard = Courtyard {
    ..yard([bruna], []),
    upper_note: Note("yes yes"),
    lower_note: Note("yes soup"),
  }

  var crossing = Crossing(courtyard, phase: 360)
  run(edit crossing, true, 210)
  run(edit crossing, false, 2000)
  expect overheard(crossing).map(it => it.text) == ["yes", "yes", "yes", "soup"]
}

import ./note { Note }
import ./samples { bruna, left_sheet, run, yard }

fn words_read(crossing: Crossing) -> List<Text> { crossing.glimpses.map(it => it.word.text) }

test "the line moves only while it's hauled, and the clock starts with the first haul" {
  var crossing = Crossing(yard([], []))
  run(edit crossing, false, 30)
  expect (crossing.hauled, crossing.phase, crossing.elapsed) == (0, 30, 0)
  run(edit crossing, true, 10)
  run(edit crossing, false, 5)
  expect (crossing.hauled, crossing.phase, crossing.elapsed) == (20, 45, 15)
  run(edit crossing, true, 1000)
  expect crossing.has_arrived() and crossing.elapsed == 425
}

test "only the word that sticks out is read" {
  var crossing = Crossing(yard([bruna], [left_sheet]))
  run(edit crossing, true, 131)
  expect crossing.glimpses.is_empty()
  run(edit crossing, true, 1)
  run(edit crossing, false, 100)
  expect words_read(crossing) == ["good"]
  expect crossing.is_unseen(:upper) and not crossing.is_unseen(:lower)
}

test "notes in the open are safe until the shutters open, and are then read widest word first" {
  courtyard = Courtyard { ..yard([bruna], []), upper_note: Note("my scandalous") }
  var crossing = Crossing(courtyard, phase: 360)
  run(edit crossing, true, 210)
  run(edit crossing, false, 149)
  expect crossing.glimpses.is_empty()
  run(edit crossing, false, 18)
  expect words_read(crossing) == ["scandalous", "good"]
  run(edit crossing, false, 1)
  expect words_read(crossing) == ["scandalous", "good", "soup"]
  run(edit crossing, false, 200)
  expect words_read(crossing) == ["scandalous", "good", "soup", "my"]
}

test "something has been read exactly if something has been in view" (moves: List<(Bool, u8)>) {
  var crossing = Crossing(yard([bruna], [left_sheet]))
  var was_exposed = false
  for (is_hauling, ticks) in moves {
    for _ in 0..ticks {
      crossing.tick(is_hauling)
      if crossing.courtyard.exposes(crossing.hauled, crossing.phase) { was_exposed = true }
      expect crossing.glimpses.is_empty() == not was_exposed
    }
  }
}

test "in a full house, each neighbor reads a word of their own at the same tick" {
  everyone = Resident.all.map(who => Neighbor { ..bruna, who })
  courtyard = Courtyard { ..yard(everyone, []), upper_note: Note("a b c d e") }
  var crossing = Crossing(courtyard, phase: 360)
  run(edit crossing, true, 210)
  run(edit crossing, false, 150)
  expect crossing.glimpses.map(it => it.reader.who) == Resident.all
  expect words_read(crossing) == ["good", "soup", "a", "b", "c", "d"]
}

test "a word that's in the same place on both notes is read on each" {
  var crossing = Crossing(Courtyard { ..yard([bruna], []), lower_note: Note("dove song") })
  run(edit crossing, true, 420)
  expect words_read(crossing).sorted() == ["dove", "dove", "song", "song"]
}

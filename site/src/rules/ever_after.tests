test "the search stops at its limit, and falls back on the spare courtyard" {
  // The fifth sketch is this evening's first good one.
  expect invent(10, tries: 4).courtyard == spare(10)
  expect invent(10, tries: 5).courtyard != spare(10)
  expect invent(10, tries: 5) == invent(10)
}

const note_cycle = openings.size * adjectives.size * nouns.size

test "the notes come round again" (number: u32, strand: Strand) {
  expect note(Int(number) + note_cycle, strand) == note(number, strand)
}

// With the test above, this shows that the last resort works on every evening.
test "every pair of invented notes can cross the spare courtyard" {
  set_time_limit(3m)
  for number in 0..note_cycle { expect invent(number, tries: 0).courtyard == spare(number) }
}

test "every invented rumor is an adjective and a noun from the notes, and its secret is another word" {
  for number in 0..note_cycle {
    written = Strand.all.flat_map(strand => note(number, strand).words.map(it => it.text))
    for idea in rumors(number) {
      expect idea.words.size == 2 and adjectives.has(idea.words[0]) and nouns.has(idea.words[1])
      expect Set.of(idea.words + idea.secrets).size == 3
      expect (idea.words + idea.secrets).all(word => rumor.is_among(word, written))
    }
  }
}

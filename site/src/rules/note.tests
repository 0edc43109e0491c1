test "each row is centered under the peg" {
  note = Note("be a / dove")
  expect note.text() == "be a dove"
  expect note.words.map(word => (word.middle.x, word.middle.y, word.width))
    == [(-5, 21, 14), (9, 21, 7), (0, 36, 28)]
}

test "a word travels with its peg" {
  word = Note("be a / dove").words[1]
  expect word.spot(:upper, 100) == Point { x: 289, y: 331 }
  expect word.spot(:lower, 100) == Point { x: 929, y: 411 }
}

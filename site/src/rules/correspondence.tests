import ./hearts { Hearts }

test "evenings are listed in order, without any that can't be reached" {
  var album = Album()
  for number in [2, -4, 1, 99] { album.record(number, Hearts { lower: true }, []) }
  expect exchanges(album).map(it => it.title) == ["The Sock", "The Ransom"]
  expect album.letter_count() == 2
}

type FewEvenings = Int where -1 <= it <= 4

test "the letters are those that some try kept secret, and are all counted" (
  tries: List<(FewEvenings, Hearts)>,
) {
  var album = Album()
  for (number, won) in tries { album.record(number, won, []) }

  var expected = List<(Int, Strand)>()
  for number in 1..=4 {
    results = tries.filter(it => it.0 == number).map(it => it.1)
    if results.any(won => won.upper) { expected.push((number, :upper)) }
    if results.any(won => won.lower) { expected.push((number, :lower)) }
    if results.all(won => won == Hearts {}) { break }
  }

  kept = exchanges(album).flat_map(exchange => {
    exchange.letters.filter(it => it.text is not none).map(it => (exchange.number, it.strand))
  })

  expect kept == expected
  expect album.letter_count() == expected.size
}

test "each evening has its own afterword, even if its letters came in separate tries" {
  var album = Album()
  for number in 1..=10 { album.record(number, Hearts { lower: true }, []) }
  for number in [7, 10] { album.record(number, Hearts { upper: true }, []) }
  expect exchanges(album).filter_map(it => it.afterword) == [
    "Neither of them burns anything.",
    "They could simply use the stairs now. They prefer the clothesline.",
  ]
}

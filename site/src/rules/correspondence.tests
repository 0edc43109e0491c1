import ./hearts { Hearts }

test "evenings are listed in order, without any that can't be reached" {
  var album = Album {}
  for number in [2, -4, 1, 99] { album.record(number, Hearts { lower: true }, []) }
  expect exchanges(album).map(it => it.title) == ["The Sock", "The Ransom"]
}

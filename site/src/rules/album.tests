test "an evening opens once the one before has a heart, and a bad try takes nothing away" {
  var album = Album {}
  scandal = [Scrap { text: "goat", teller: :nino }]
  album.record(1, Hearts {}, scandal)
  expect (album.latest(), album.letter_count()) == (1, 0)

  album.record(1, Hearts { upper: true, lower: true, bell: true }, [])
  expect album.memory(1).gossip == scandal
  album.record(2, Hearts { lower: true }, scandal)
  album.record(1, Hearts {}, scandal)
  expect (album.latest(), album.letter_count()) == (3, 3)
}

test "an evening keeps its latest gossip, which a quiet try doesn't erase" {
  var album = Album {}
  latest = [Scrap { text: "figs", teller: :pia }]
  album.record(1, Hearts {}, [Scrap { text: "goat", teller: :nino }])
  album.record(1, Hearts {}, latest)
  album.record(1, Hearts { upper: true, lower: true }, [])
  expect album.memory(1).gossip == latest
}

test "an album reads back as it was saved" (album: Album) {
  expect json.try_decode<Album>(json.encode(album)) == album
}

test "a save from an earlier build still reads" {
  text = `{"evenings":[[1,{"hearts":{"upper":true,"lower":false,"bell":false},"gossip":[{"text":"on","teller":"bruna"}]}]]}`
  expect json.decode<Album>(text).memory(1)
    == Memory { hearts: Hearts { upper: true }, gossip: [Scrap { text: "on", teller: :bruna }] }
}

test "a thimble is read and written as earlier builds had it" {
  text = `{"patches":[{"text":"sock","teller":"bruna","runs_on":false}],"outcome":"It spreads."}`
  won = json.decode<Thimble>(text)
  expect won.scraps == [Scrap { text: "sock", teller: :bruna }] and json.encode(won) == text
}

test "a thimble is kept from its first planting, whatever tries come after" {
  first = Thimble { scraps: [Scrap { text: "goat", teller: :nino }], outcome: "It eats a hat." }
  second = Thimble { ..first, scraps: [Scrap { text: "goat", teller: :pia }] }
  both = Hearts { upper: true, lower: true }
  var album = Album {}
  for number in [1, 2, 3, 99] { album.record(number, both, []) }
  for number in [1, 3, 99] { album.plant(number, first) }
  album.plant(1, second)
  album.record(1, Hearts {}, second.scraps)
  expect album.memory(1) == Memory { hearts: both, gossip: second.scraps, thimble: first }

  // The 99th can't be reached.
  expect album.thimble_count() == 2
}

test "a rumor that arrives after the save was lost leaves it empty" (won: Thimble) {
  var album = Album {}
  album.plant(1, won)
  expect album == Album {}
}

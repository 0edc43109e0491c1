test "an evening opens once the one before has a heart, and a bad try takes nothing away" {
  var album = Album {}
  scandal = [Scrap { text: "goat", teller: :nino }]
  album.record(1, Hearts {}, scandal)
  expect (album.latest(), album.letter_count()) == (1, 0)

  album.record(1, Hearts { upper: true, lower: true, bell: true }, [])
  expect album.memory(1).gossip == scandal
  album.record(2, Hearts { lower: true }, scandal)
  album.record(1, Hearts {}, scandal)
  expect (album.latest(), album.letter_count()) == (3, 3)
}

test "an evening keeps its latest gossip, which a quiet try doesn't erase" {
  var album = Album {}
  latest = [Scrap { text: "figs", teller: :pia }]
  album.record(1, Hearts {}, [Scrap { text: "goat", teller: :nino }])
  album.record(1, Hearts {}, latest)
  album.record(1, Hearts { upper: true, lower: true }, [])
  expect album.memory(1).gossip == latest
}

test "an album reads back as it was saved" (album: Album) {
  expect json.try_decode<Album>(json.encode(album)) == album
}

test "a save from an earlier build still reads" {
  text = `{"evenings":[[1,{"hearts":{"upper":true,"lower":false,"bell":false},"gossip":[{"text":"on","teller":"bruna"}]}]]}`
  expect json.decode<Album>(text).memory(1)
    == Memory { hearts: Hearts { upper: true }, gossip: [Scrap { text: "on", teller: :bruna }] }
}

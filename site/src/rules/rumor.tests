import ./samples { bruna, dangle, nino, run }

const dove = Rumor {
  words: ["soup", "dove"],
  secrets: ["poison"],
  outcome: "Nobody stays to supper.",
}

fn deliver(upper: Str, lower: Str) -> Crossing {
  var crossing = dangle([bruna, nino], upper, lower)
  run(edit crossing, true, 210)
  crossing
}

test "words match by spelling, whatever their capitals and closing punctuation" {
  expect dove.role(each("soup", "Soup!", "SOUP,", "dove.", "Dove?")) == :rumor
  expect dove.role("Poison.") == :secret
  expect dove.role(each("doves", "dove's", "so", "", "?")) == :plain
}

test "a rumor is planted only on arrival, and is stitched in its own order" {
  expect dove.thimble(dangle([bruna, nino], "Dove! a", "b soup")) is none
  expect dove.thimble(deliver("Dove! a", "b soup")) == Thimble {
    scraps: [Scrap { text: "soup", teller: :nino }, Scrap { text: "dove", teller: :bruna }],
    outcome: "Nobody stays to supper.",
  }
}

test "two copies of one word go to its first reader, and don't make up for another word" {
  crossing = deliver("dove", "Dove!")
  expect crossing.glimpses.map(it => (it.strand, it.reader.who))
    == [(:lower, :bruna), (:upper, :nino)]
  expect dove.patches(crossing) == [[], [Scrap { text: "dove", teller: :bruna }]]
  expect dove.thimble(crossing) is none
}

test "any secret spoils it, and each of its readers is named" {
  crossing = deliver("dove poison", "soup Poison!")
  expect dove.patches(crossing).all(patch => patch.size == 1) and dove.thimble(crossing) is none
  expect dove.slips(crossing).map(it => it.teller) == [:nino, :bruna]
  expect not Rumor { ..dove, secrets: ["arsenic", "poison"] }.is_planted_by(crossing)
}

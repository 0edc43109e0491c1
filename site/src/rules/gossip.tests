import ./evening { Evening }
import ./line { Strand }
import ./routine
import ./samples { bruna, dangle, nino, run, yard }

test "two neighbors who look at once each bring their own words" {
  var crossing = Crossing(yard([bruna, nino], []), phase: 360)
  run(edit crossing, true, 210)
  expect overheard(crossing).is_empty()

  run(edit crossing, false, 300)
  scraps = overheard(crossing)
  expect scraps.map(it => it.text) == ["dove", "song", "good", "soup"]
  expect told_by(scraps, :nino).map(it => it.text) == ["song"]
  expect told_by(scraps, :bruna).map(it => it.text) == ["dove", "good", "soup"]
  expect told_by(scraps, :pia).is_empty()
}

test "a word loses its punctuation, and nothing else" {
  spoken =
    ["me?", "Yes!", "dear,", "aunt's", "I"].map(text => Scrap { text, teller: :pia }.spoken())
  expect spoken == ["me", "Yes", "dear", "aunt's", "I"]
}

test "a word is told as often as it's written, however long it hangs in view" {
  crossing = dangle([bruna], "yes yes", "yes soup")
  expect overheard(crossing).map(it => it.text) == ["yes", "yes", "yes", "soup"]
}

fn sampler(scraps: [Scrap]) -> List<Text> {
  patches(scraps).map(patch => patch.map(it => it.spoken()).join(" "))
}

fn sew(upper: Str, lower: Str) -> Text {
  sampler(overheard(dangle([bruna], upper, lower))).join(" / ")
}

test "each little word joins the next, whatever its capitals" {
  little = each("a", "the", "my", "your", "at", "in", "of", "on", "A", "The", "YOUR")
  expect sew("{little} Goat! sings", "") == "{little} Goat / sings"
}

test "no other word does" {
  other = each("I", "an", "me", "you", "it", "is", "to", "for", "then", "yours")
  expect sew("{other} goat", "") == "{other} / goat"
}

test "a patch runs on through little words, line breaks and punctuation" {
  expect sew("think of / your / goat", "go on, dear") == "think / of your goat / go / on dear"
}

test "a patch takes in no unread word, and doesn't skip one" {
  expect sew("the hidden goat", "of your / hidden figs") == "the / goat / of your / figs"
  expect sew("in hidden / the soup", "") == "in / the soup"
}

test "a patch doesn't cross from one note to the other" {
  expect sew("hold on", "tight to my") == "hold / on / tight / to / my"
  expect sew("on hidden", "hidden purpose") == "on / purpose"
}

test "each copy of a little word goes with its own company" {
  expect sew("my hidden / my sock", "my my") == "my / my sock / my my"
}

test "a save that's been edited to end in mid-patch loses no word" {
  expect sampler([Scrap { text: "on", teller: :pia, runs_on: true }]) == ["on"]
  expect sampler([]).is_empty()
}

// A plain model of README.md's rule for little words, worked out from the notes' own words.
fn plain_sampler(crossing: Crossing) -> List<Text> {
  var sewn = List<Text>()
  for strand in Strand.all {
    var wants_company = false
    for word in crossing.courtyard.note(strand).words {
      if not crossing.was_read(strand, word) {
        wants_company = false
        continue
      }

      said = spoken(word.text)
      if wants_company { sewn[sewn.size - 1].add(" {said}") } else { sewn.push(said) }
      wants_company = " a the my your at in of on ".contains(" {said.lower_ascii()} ")
    }
  }

  sewn
}

test "the patches match a plain model on real evenings" {
  set_time_limit(2m)
  courtyard = Evening(each(1..=16)).checked.courtyard
  for phase in 0..routine.round by 12 {
    var crossing = Crossing(courtyard, phase: phase)
    run(edit crossing, true, line.travel / line.pace)
    expect sampler(overheard(crossing)) == plain_sampler(crossing)
  }
}

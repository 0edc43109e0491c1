// The evening's gossip. The neighbors skip words and muddle the authors, but never make one up.
import json { Json }
import ./cast { Resident }
import ./courtyard { Courtyard }
import ./crossing { Crossing, Glimpse }

// One word, and who tells it. A scrap that runs on shares its patch with the next. That's saved
// with it, so gossip keeps the patches that it was first given.
pub data Scrap { text: Text, teller: Resident, runs_on: Bool = false }
Scrap is Json

// The scraps that are sewn onto one piece of cloth. Only a rumor has blank patches, with none.
pub type Patch = List<Scrap>

fn is_little(word: Str) -> Bool {
  spelling(word) is "a" | "the" | "my" | "your" | "at" | "in" | "of" | "on"
}

// Where the word was written: in which note, Mira's first, and how far into it.
fn place(glimpse: Glimpse, courtyard: Courtyard) -> (Int, Int) {
  words = courtyard.note(glimpse.strand).words
  (Int(glimpse.strand), words.find(glimpse.word) else panic("a glimpsed word isn't in its note"))
}

fn in_written_order(crossing: Crossing) -> List<Glimpse> {
  claim is_permutation(result, crossing.glimpses)
  claim every i in 1..result.size {
    is_written_first(result[i - 1], result[i], crossing.courtyard)
  }

  // No two have the same place, so nothing comes between a word and the next one in its note.
  claim every later in 0..result.size {
    every earlier in 0..later {
      not is_written_first(result[later], result[earlier], crossing.courtyard)
    }
  }

  crossing.glimpses.sorted_by(glimpse => place(glimpse, crossing.courtyard))
}

spec fn is_written_first(a: Glimpse, b: Glimpse, courtyard: Courtyard) -> Bool {
  if a.strand != b.strand { return a.strand == :upper }
  words = courtyard.note(a.strand).words
  words.find(a.word) is some(first) and words.find(b.word) is some(second) and first <= second
}

// The second word comes straight after the first, in the same note.
spec fn is_written_next(a: Glimpse, b: Glimpse, courtyard: Courtyard) -> Bool {
  words = courtyard.note(a.strand).words
  a.strand == b.strand and words.find(a.word) is some(first) and words.find(b.word) == first + 1
}

// The glimpsed words in the order that they were written, Mira's and then Teo's.
pub fn overheard(crossing: Crossing) -> List<Scrap> {
  // Each glimpse gives one scrap, and nothing else does, since in_written_order only reorders them.
  spec ordered = in_written_order(crossing)
  claim result.size == crossing.glimpses.size
  claim every i, glimpse in ordered {
    result[i].text == glimpse.word.text and result[i].teller == glimpse.reader.who
  }

  // A word runs on exactly if it's little, and the word after it was read too.
  claim every i, glimpse in ordered {
    result[i].runs_on
      == (is_little(glimpse.word.text)
        and any next in crossing.glimpses { is_written_next(glimpse, next, crossing.courtyard) })
  }

  // No patch makes a phrase that nobody wrote, by skipping a word or crossing to the other note.
  // The claim above speaks of the next word in the note, and only this of the next in the gossip.
  claim every i, scrap in result {
    if scrap.runs_on {
      i + 1 < ordered.size and is_written_next(ordered[i], ordered[i + 1], crossing.courtyard)
    }
  }

  glimpses = in_written_order(crossing)
  List.filled_by(glimpses.size, i => {
    glimpse = glimpses[i]
    runs_on = is_little(glimpse.word.text)
      and glimpses.get(i + 1) is some(next)
      and follows(next, glimpse, crossing.courtyard)
    Scrap { text: glimpse.word.text, teller: glimpse.reader.who, runs_on }
  })
}

fn follows(next: Glimpse, glimpse: Glimpse, courtyard: Courtyard) -> Bool {
  (note, position) = place(glimpse, courtyard)
  place(next, courtyard) == (note, position + 1)
}

pub fn patches(scraps: [Scrap]) -> List<Patch> {
  // No word is lost, added or moved, and none changes its teller.
  claim result.flat_map(patch => patch) == scraps

  // A patch ends at its first scrap that doesn't run on, or where the gossip does.
  claim every i, patch in result {
    patch.last() is some(last) and (not last.runs_on or i == result.size - 1)
  }

  claim every patch in result {
    every at in 0..patch.size - 1 { patch[at].runs_on }
  }

  var sewn = List<Patch>(), patch: Patch = []
  for i, scrap in scraps {
    invariant sewn.flat_map(it => it) + patch == scraps[..i]
      and (patch.is_empty() or i < scraps.size)

    patch.push(scrap)
    if not scrap.runs_on or i == scraps.size - 1 { sewn.push(replace(edit patch, [])) }
  }

  sewn
}

// One resident's share of the gossip.
pub fn told_by(scraps: [Scrap], teller: Resident) -> List<Scrap> {
  claim every scrap in result { scraps.has(scrap) and scrap.teller == teller }
  claim every scrap in scraps {
    if scrap.teller == teller {
      result.count(it => it == scrap) == scraps.count(it => it == scrap)
    }
  }

  scraps.filter(scrap => scrap.teller == teller)
}

// Nobody pronounces the punctuation.
pub fn spoken(word: Str) -> Text {
  spec has_mark = word.size > 0 and word[word.size - 1] is '.' | ',' | '!' | '?'
  claim result.bytes == word.bytes[..word.size - (if has_mark { 1 } else { 0 })]

  match word.bytes.last() {
    some('.' | ',' | '!' | '?') => word[..word.size - 1]
    else => word
  }
}

// Words match by this, whichever note they're in.
pub fn spelling(word: Str) -> Text { spoken(word).lower_ascii() }

pub fn Scrap.spoken(self) -> Text {
  claim result == spoken(@text)

  spoken(@text)
}

// A note that arrives unseen gives nothing away: all of the gossip is from the other one.
pub proof fn an_unseen_note_stays_secret(crossing: Crossing) {
  claim if crossing.is_unseen(:upper) {
    every scrap in overheard(crossing) {
      any word in crossing.courtyard.lower_note.words { word.text == scrap.text }
    }
  }

  claim if crossing.is_unseen(:lower) {
    every scrap in overheard(crossing) {
      any word in crossing.courtyard.upper_note.words { word.text == scrap.text }
    }
  }
}

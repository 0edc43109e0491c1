// The evening's gossip. The neighbors muddle the order and the authors, but never make up a word.
import json { Json }
import ./cast { Resident }
import ./crossing { Crossing }

pub data Scrap { text: Text, teller: Resident }
Scrap is Json

// The words of both notes, in the order that they were glimpsed.
pub fn rumor(crossing: Crossing) -> List<Scrap> {
  claim result.size == crossing.glimpses.size
  claim every i, glimpse in crossing.glimpses {
    result[i].text == glimpse.word.text and result[i].teller == glimpse.reader.who
  }

  claim every scrap in result {
    any glimpse in crossing.glimpses {
      glimpse.word.text == scrap.text and glimpse.reader.who == scrap.teller
    }
  }

  crossing.glimpses.map(glimpse => Scrap { text: glimpse.word.text, teller: glimpse.reader.who })
}

// One resident's share of the rumor.
pub fn told_by(scraps: [Scrap], teller: Resident) -> List<Scrap> {
  claim every scrap in result { scraps.has(scrap) and scrap.teller == teller }
  claim every scrap in scraps {
    if scrap.teller == teller {
      result.count(it => it == scrap) == scraps.count(it => it == scrap)
    }
  }

  scraps.filter(scrap => scrap.teller == teller)
}

// Nobody pronounces the punctuation.
pub fn Scrap.spoken(self) -> Text {
  spec has_mark = @text.size > 0 and @text[@text.size - 1] is '.' | ',' | '!' | '?'
  claim result.bytes == @text.bytes[..@text.size - (if has_mark { 1 } else { 0 })]

  match @text.bytes.last() {
    some('.' | ',' | '!' | '?') => @text[..@text.size - 1]
    else => @text
  }
}

// A note that arrives unseen gives nothing away: all of the gossip is from the other one.
pub proof fn an_unseen_note_stays_secret(crossing: Crossing) {
  claim if crossing.is_unseen(:upper) {
    every scrap in rumor(crossing) {
      any word in crossing.courtyard.lower_note.words { word.text == scrap.text }
    }
  }

  claim if crossing.is_unseen(:lower) {
    every scrap in rumor(crossing) {
      any word in crossing.courtyard.upper_note.words { word.text == scrap.text }
    }
  }
}

// A rumor that the sweethearts plant on purpose, by choosing which of their words get read.
import json { Json }
import ./crossing { Crossing }
import ./gossip { Patch, Scrap, spelling }
import ./line { Strand }

// The neighbors are to read all of `words` and none of `secrets`. `outcome` tells what comes of it.
pub data Rumor { words: List<Text>, secrets: List<Text>, outcome: Text }

// What's kept of a rumor that has been planted. It has a scrap for each of the rumor's words.
pub data Thimble { scraps: List<Scrap>, outcome: Text }
Thimble is Json { scraps as "patches" }

pub type Role = plain | rumor | secret

pub fn is_among(word: Str, words: [Text]) -> Bool {
  words.any(other => spelling(other) == spelling(word))
}

pub fn Rumor.role(self, word: Str) -> Role {
  if is_among(word, @secrets) { return :secret }
  if is_among(word, @words) { :rumor } else { :plain }
}

spec fn was_read(word: Str, crossing: Crossing) -> Bool {
  any glimpse in crossing.glimpses { spelling(glimpse.word.text) == spelling(word) }
}

spec fn is_by_its_first_reader(scrap: Scrap, crossing: Crossing) -> Bool {
  any at, glimpse in crossing.glimpses {
    spelling(glimpse.word.text) == spelling(scrap.text)
      and glimpse.reader.who == scrap.teller
      and every earlier in 0..at {
        spelling(crossing.glimpses[earlier].word.text) != spelling(scrap.text)
      }
  }
}

// The word, told by whoever first read a copy of it, if anyone has.
pub fn first_reading(word: Str, crossing: Crossing) -> Scrap? {
  claim (result is not none) == was_read(word, crossing)
  claim if result is some(scrap) {
    scrap.text == word and is_by_its_first_reader(scrap, crossing)
  }

  // A rumor keeps one patch for each word, however little.
  claim if result is some(scrap) { not scrap.runs_on }

  first = try crossing.glimpses.find_where(it => spelling(it.word.text) == spelling(word))
  Scrap { text: word, teller: crossing.glimpses[first].reader.who }
}

// Each word has a patch to itself, which is blank until it's read.
pub fn Rumor.patches(self, crossing: Crossing) -> List<Patch> {
  claim result.size == @words.size
  claim every i, word in @words {
    result[i].size <= 1 and result[i].first() == first_reading(word, crossing)
  }

  @words.map(word => if first_reading(word, crossing) is some(scrap) { [scrap] } else { [] })
}

// Each copy of a secret that has been read, with its reader.
pub fn Rumor.slips(self, crossing: Crossing) -> List<Scrap> {
  claim every scrap in result {
    is_among(scrap.text, @secrets) and any glimpse in crossing.glimpses {
      glimpse.word.text == scrap.text and glimpse.reader.who == scrap.teller
    }
  }

  gossip.overheard(crossing).filter(scrap => is_among(scrap.text, @secrets))
}

pub fn Rumor.is_planted_by(self, crossing: Crossing) -> Bool {
  claim result
    == (crossing.hauled == line.travel
      and (every word in @words { was_read(word, crossing) })
      and every secret in @secrets { not was_read(secret, crossing) })

  crossing.has_arrived()
    and @secrets.all(secret => first_reading(secret, crossing) is none)
    and @words.all(word => first_reading(word, crossing) is not none)
}

pub fn Rumor.thimble(self, crossing: Crossing) -> Thimble? {
  claim (result is not none) == @is_planted_by(crossing)
  claim if result is some(won) {
    won.outcome == @outcome
      and won.scraps.size == @words.size
      and every i, word in @words { first_reading(word, crossing) == won.scraps[i] }
  }

  if not @is_planted_by(crossing) { return none }
  scraps =
    @words.map(word => first_reading(word, crossing) else panic("a planted word wasn't read"))
  Thimble { scraps, outcome: @outcome }
}

// No patch is made up: its word is on a note that was seen, and its teller lives in the courtyard.
pub proof fn no_patch_is_made_up(word: Text, crossing: Crossing) {
  claim if first_reading(word, crossing) is some(scrap) {
    any strand: Strand {
      not crossing.is_unseen(strand) and any written in crossing.courtyard.note(strand).words {
        spelling(written.text) == spelling(scrap.text)
      }
    }
  }

  claim if first_reading(word, crossing) is some(scrap) {
    any neighbor in crossing.courtyard.neighbors { neighbor.who == scrap.teller }
  }
}

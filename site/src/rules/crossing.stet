// One try at hauling the notes across, a tick at a time, with a record of every word that's read.
import ./cast { Resident }
import ./courtyard { Courtyard, Neighbor }
import ./line { Hauled, Strand }
import ./note { Word }
import ./routine { Phase }

// Each word takes a neighbor this long, so a quick dash gives less away than a long wait.
pub const reading_ticks = 18

pub data Glimpse {
  reader: Neighbor,
  strand: Strand,
  word: Word,
  hauled: Hauled,
  phase: Phase,
  elapsed: Int,
}

// The word is in the note, and its reader lives here and could see it.
spec fn is_genuine(glimpse: Glimpse, courtyard: Courtyard) -> Bool {
  spot = glimpse.word.spot(glimpse.strand, glimpse.hauled)
  courtyard.neighbors.has(glimpse.reader)
    and courtyard.note(glimpse.strand).words.has(glimpse.word)
    and courtyard.can_see(glimpse.reader, spot, glimpse.phase)
}

spec fn is_another_word(earlier: Glimpse, later: Glimpse) -> Bool {
  earlier.strand != later.strand or earlier.word != later.word
}

spec fn keeps_the_pace(earlier: Glimpse, later: Glimpse) -> Bool {
  earlier.reader.who != later.reader.who or later.elapsed - earlier.elapsed >= reading_ticks
}

pub type Crossing {
  pub readonly courtyard: Courtyard,
  pub readonly hauled: Hauled = 0,
  pub readonly phase: Phase = 0,
  // Ticks since the first haul. Watching the neighbors beforehand costs nothing.
  pub readonly elapsed: Int = 0,
  pub readonly glimpses: List<Glimpse> = [],
}
  claim every glimpse in @glimpses { is_genuine(glimpse, @courtyard) }
  claim every later in 0..@glimpses.size {
    every earlier in 0..later { is_another_word(@glimpses[earlier], @glimpses[later]) }
  }
  // Nobody begins a word before they've finished their last, unless it's the first seen of its
  // note.
  claim every later in 0..@glimpses.size {
    (every earlier in 0..later { keeps_the_pace(@glimpses[earlier], @glimpses[later]) })
      or every earlier in 0..later { @glimpses[earlier].strand != @glimpses[later].strand }
  }

pub fn Crossing.new(take courtyard: Courtyard, phase: Phase = 0) -> Crossing {
  Crossing { courtyard, phase }
}

pub fn Crossing.has_arrived(self) -> Bool { @hauled == line.travel }

pub fn Crossing.is_unseen(self, strand: Strand) -> Bool {
  not @glimpses.any(glimpse => glimpse.strand == strand)
}

pub fn Crossing.was_read(self, strand: Strand, word: Word) -> Bool {
  @glimpses.any(glimpse => glimpse.strand == strand and glimpse.word == word)
}

// The first word that this note gave away.
pub fn Crossing.first_glimpse(self, strand: Strand) -> read Glimpse? {
  @glimpses.first_where(glimpse => glimpse.strand == strand)
}

// What this resident has read less than `ticks` ago.
pub fn Crossing.recent_glimpses(self, who: Resident, ticks: Int) -> List<Glimpse> {
  @glimpses.filter(glimpse => glimpse.reader.who == who and @elapsed - glimpse.elapsed < ticks)
}

spec fn is_now(glimpse: Glimpse, crossing: Crossing) -> Bool {
  glimpse.hauled == crossing.hauled
    and glimpse.phase == crossing.phase
    and glimpse.elapsed == crossing.elapsed
}

// This resident is still on a word, which they may have begun at this very tick.
spec fn is_reading(who: Resident, crossing: Crossing) -> Bool {
  any glimpse in crossing.glimpses {
    glimpse.reader.who == who and crossing.elapsed - glimpse.elapsed < reading_ticks
  }
}

// The neighbor can see this word, and nobody has read it yet.
spec fn is_new_to(neighbor: Neighbor, strand: Strand, word: Word, crossing: Crossing) -> Bool {
  crossing.courtyard.can_see(neighbor, word.spot(strand, crossing.hauled), crossing.phase)
    and every glimpse in crossing.glimpses { glimpse.strand != strand or glimpse.word != word }
}

spec fn sees_nothing_new(neighbor: Neighbor, strand: Strand, crossing: Crossing) -> Bool {
  every word in crossing.courtyard.note(strand).words {
    not is_new_to(neighbor, strand, word, crossing)
  }
}

spec fn can_read_no_more(neighbor: Neighbor, crossing: Crossing) -> Bool {
  is_reading(neighbor.who, crossing)
    or every strand: Strand { sees_nothing_new(neighbor, strand, crossing) }
}

spec fn is_in_view(strand: Strand, crossing: Crossing) -> Bool {
  any neighbor in crossing.courtyard.neighbors {
    any word in crossing.courtyard.note(strand).words {
      crossing.courtyard.can_see(neighbor, word.spot(strand, crossing.hauled), crossing.phase)
    }
  }
}

pub fn Crossing.tick(edit self, is_hauling: Bool) {
  claim @hauled == min(old @hauled + (if is_hauling { line.pace } else { 0 }), line.travel)
  claim identical(@courtyard, old @courtyard)

  // Time passes until the notes arrive, and the clock counts it from the first haul.
  claim if old @has_arrived() {
    identical(self, old self)
  } else {
    @phase == (old @phase + 1) % routine.round
      and @elapsed == old @elapsed + (if @hauled > 0 { 1 } else { 0 })
  }

  // Nothing is forgotten or reordered, and whatever's new was seen right here, at this very tick.
  claim every i, glimpse in old @glimpses { @glimpses.get(i) == glimpse }
  claim every glimpse in @glimpses { (old @glimpses).has(glimpse) or is_now(glimpse, self) }

  // No neighbor passes up a word that's in view, unless they're busy with another.
  claim if not old @has_arrived() {
    every neighbor in @courtyard.neighbors { can_read_no_more(neighbor, self) }
  }

  // Each note stays unseen for exactly as long as nobody can see any of it.
  claim if not old @has_arrived() {
    every strand: Strand {
      @is_unseen(strand) == (old @is_unseen(strand) and not is_in_view(strand, self))
    }
  }

  // So the record stays clean for exactly as long as nothing is in view.
  claim if not old @has_arrived() {
    @glimpses.is_empty() == (old @glimpses.is_empty() and not @courtyard.exposes(@hauled, @phase))
  }

  if @has_arrived() { return }
  if is_hauling { @hauled = min(@hauled + line.pace, line.travel) }
  if @hauled > 0 { @elapsed += 1 }
  @phase = routine.after(@phase, 1)

  for index in 0..@courtyard.neighbors.size {
    reader = @courtyard.neighbors[index]
    if not @recent_glimpses(reader.who, reading_ticks).is_empty() { continue }
    if @glance(reader, Strand.all) is some(glimpse) { @glimpses.push(glimpse) }
  }

  // A note that's still unseen catches the eye even of someone who's busy with the other.
  if @first_sight(:upper) is some(glimpse) { @glimpses.push(glimpse) }
  if @first_sight(:lower) is some(glimpse) { @glimpses.push(glimpse) }
}

fn Crossing.first_sight(self, strand: Strand) -> Glimpse? {
  claim (result is not none) == (@is_unseen(strand) and is_in_view(strand, self))
  claim if result is some(glimpse) {
    glimpse.strand == strand and is_genuine(glimpse, @courtyard) and is_now(glimpse, self)
  }

  if not @is_unseen(strand) { return none }
  for reader in @courtyard.neighbors {
    if @glance(reader, [strand]) is some(glimpse) { return glimpse }
  }

  none
}

// Of the words in view that nobody has read yet, the widest catches the eye.
fn Crossing.glance(self, reader: Neighbor, strands: [Strand]) -> Glimpse? {
  proved require @courtyard.neighbors.has(reader)
  claim if result is some(glimpse) { is_genuine(glimpse, @courtyard) and is_now(glimpse, self) }
  claim if result is some(glimpse) { glimpse.reader == reader }
  claim if result is some(glimpse) {
    strands.has(glimpse.strand) and every earlier in @glimpses { is_another_word(earlier, glimpse) }
  }

  claim if result is none {
    every strand in strands { sees_nothing_new(reader, strand, self) }
  }

  // Checking a rumor takes some 400,000 ticks, so most words are ruled out before can_see is asked.
  if not reader.routine.is_open(@phase) { return none }
  gaze = reader.gaze_at(@phase)

  var best: Glimpse? = none
  for at, strand in strands {
    invariant if best is none {
      every done in strands[..at] { sees_nothing_new(reader, done, self) }
    }

    spec had_none = best is none
    for place, word in @courtyard.note(strand).words {
      invariant if best is none {
        had_none and every done in @courtyard.note(strand).words[..place] {
          not is_new_to(reader, strand, done, self)
        }
      }

      spot = word.spot(strand, @hauled)
      if not gaze.holds(spot) or not @courtyard.can_see(reader, spot, @phase) { continue }
      if @was_read(strand, word) { continue }
      if best is some(other) and other.word.width >= word.width { continue }
      best = Glimpse { reader, strand, word, hauled: @hauled, phase: @phase, elapsed: @elapsed }
    }
  }

  best
}

// What an evening can win: a heart for each note that arrives unseen, and one for beating the bell.
import json { Json }
import ./crossing { Crossing }
import ./line { Strand }
import ./safety { Checked }

pub data Hearts { upper: Bool = false, lower: Bool = false, bell: Bool = false }
Hearts is Json

pub fn earned(crossing: Crossing, bell: Int) -> Hearts {
  // These read the record itself, so that they don't rest on is_unseen or has_arrived.
  spec is_across = crossing.hauled == line.travel
  claim every strand: Strand {
    result.keeps(strand)
      == (is_across and every glimpse in crossing.glimpses { glimpse.strand != strand })
  }

  claim result.bell == (is_across and crossing.glimpses.is_empty() and crossing.elapsed <= bell)

  upper = crossing.has_arrived() and crossing.is_unseen(:upper)
  lower = crossing.has_arrived() and crossing.is_unseen(:lower)
  Hearts { upper, lower, bell: upper and lower and crossing.elapsed <= bell }
}

pub fn Hearts.keeps(self, strand: Strand) -> Bool {
  claim result == ((strand == :upper and @upper) or (strand == :lower and @lower))

  match strand {
    :upper => @upper
    :lower => @lower
  }
}

pub fn Hearts.keeps_both(self) -> Bool { @upper and @lower }

pub fn Hearts.count(self) -> Int { [@upper, @lower, @bell].count(is_won => is_won) }

// No evening has a heart that can't be won.
pub proof fn a_checked_crossing_wins_every_heart(checked: Checked) {
  spec outcome = safety.rehearse(checked.courtyard, checked.plan)
  claim earned(outcome, checked.bell()) == Hearts { upper: true, lower: true, bell: true }
}

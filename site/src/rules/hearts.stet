// What an evening can win: a heart for each note that arrives unseen, and one for beating the bell.
import json { Json }
import ./crossing { Crossing }
import ./line { Strand }

pub data Hearts { upper: Bool = false, lower: Bool = false, bell: Bool = false }
Hearts is Json

pub fn earned(crossing: Crossing, bell: Int) -> Hearts {
  claim every strand: Strand {
    result.keeps(strand) == (crossing.has_arrived() and crossing.is_unseen(strand))
  }

  claim every glimpse in crossing.glimpses { not result.keeps(glimpse.strand) and not result.bell }

  upper = crossing.has_arrived() and crossing.is_unseen(:upper)
  lower = crossing.has_arrived() and crossing.is_unseen(:lower)
  Hearts { upper, lower, bell: upper and lower and crossing.elapsed <= bell }
}

pub fn Hearts.keeps(self, strand: Strand) -> Bool {
  match strand {
    :upper => @upper
    :lower => @lower
  }
}

pub fn Hearts.count(self) -> Int { [@upper, @lower, @bell].count(is_won => is_won) }

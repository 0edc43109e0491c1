// What a try is for, and so how it's judged as it goes. The picture, the sound and the verdict all
// ask here.
import ./crossing { Crossing }
import ./line { Strand }
import ./plot { Plot }
import ./rumor { Role }

// An ordinary try aims at secrecy, and a rumor try at planting its plot's rumor.
pub type Aim = secrecy | planting(Plot)

pub fn Aim.role(self, word: Str) -> Role {
  match self {
    :secrecy => :plain
    :planting(plot) => plot.rumor.role(word)
  }
}

// Something has been read that the sweethearts meant to hide.
pub fn Aim.is_spoiled_by(self, attempt: Crossing) -> Bool {
  match self {
    :secrecy => not attempt.glimpses.is_empty()
    :planting(plot) => not plot.rumor.slips(attempt).is_empty()
  }
}

// The whole try is a success. Secrecy takes both notes, but not the bell. A rumor can fail without
// being spoiled, if one of its words goes unread.
pub fn Aim.is_met_by(self, attempt: Crossing) -> Bool {
  match self {
    :secrecy => attempt.has_arrived() and attempt.glimpses.is_empty()
    :planting(plot) => plot.rumor.is_planted_by(attempt)
  }
}

// This note has done its part. One can stay secret though the other was read, since each has its
// own heart, but the two plant a rumor together.
pub fn Aim.is_met_on(self, strand: Strand, attempt: Crossing) -> Bool {
  match self {
    :secrecy => attempt.has_arrived() and attempt.is_unseen(strand)
    :planting(_) => @is_met_by(attempt)
  }
}

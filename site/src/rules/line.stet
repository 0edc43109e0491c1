// The clothesline is one loop round two pulleys. A single number, how much rope has been hauled,
// places both strands, so they can't drift apart.
import ./sight { Point }

pub const left_end = 180
pub const right_end = 1020
pub const travel = right_end - left_end

// How much rope is hauled in one tick.
pub const pace = 2

pub type Hauled = Int where 0 <= it <= travel

pub table Strand | y: Int | sender: Str | receiver: Str {
  upper          | 310    | "Mira"      | "Teo"
  lower          | 390    | "Teo"       | "Mira"
}

// Where the strand's note is pegged.
pub fn Strand.peg(self, hauled: Hauled) -> Point {
  match self {
    :upper => Point { x: left_end + hauled, y: @y }
    :lower => Point { x: right_end - hauled, y: @y }
  }
}

pub proof fn strands_move_equally_and_oppositely(from: Hauled, to: Hauled) {
  claim Strand.upper.peg(to).x - Strand.upper.peg(from).x == to - from
  claim Strand.lower.peg(to).x - Strand.lower.peg(from).x == from - to
}

// Each note ends where the other began.
claim Strand.upper.peg(travel).x == Strand.lower.peg(0).x
claim Strand.lower.peg(travel).x == Strand.upper.peg(0).x

expect Strand.upper.peg(100) == Point { x: 280, y: 310 }
expect Strand.lower.peg(100) == Point { x: 920, y: 390 }

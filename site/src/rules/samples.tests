// A small courtyard that's easy to work out by hand.
import ./courtyard { Courtyard, Neighbor, Sheet }
import ./crossing { Crossing }
import ./note { Note }
import ./routine { Routine }
import ./sight { Cloth, Cone, Point }

// She looks straight down for the first half of each round. At the height of the upper note's first
// row she sees from 500 to 700, and at the lower note's from 460 to 740.
pub const bruna = Neighbor {
  who: :bruna,
  routine: Routine { period: 720, opens_at: 0, open_for: 360 },
  gaze: Cone { eye: Point { x: 600, y: 131 }, far_y: 531, left: 400, right: 800 },
}

// He shares her window and her routine.
pub const nino = Neighbor { ..bruna, who: :nino }

// It hides the left half of her view.
pub const left_sheet = Sheet { cloth: Cloth { left: 400, top: 270, right: 600, bottom: 470 } }

// The words' middles are 16 to each side of their pegs.
pub fn yard(neighbors: [Neighbor], sheets: [Sheet]) -> Courtyard {
  Courtyard { neighbors, sheets, upper_note: Note("dove song"), lower_note: Note("good soup") }
}

pub fn run(edit crossing: Crossing, is_hauling: Bool, ticks: Int) {
  for _ in 0..ticks { crossing.tick(is_hauling) }
}

// Both notes hang in mid-crossing until the neighbors have read them, all but the word "hidden".
pub fn dangle(neighbors: [Neighbor], upper: Str, lower: Str) -> Crossing {
  var notes = [Note(upper), Note(lower)]
  for edit paper in notes {
    for edit word in paper.words {
      if word.text == "hidden" { word.middle.y = 1000 }
    }
  }

  courtyard = Courtyard { ..yard(neighbors, []), upper_note: notes[0], lower_note: notes[1] }
  var crossing = Crossing(courtyard, phase: 360)
  run(edit crossing, true, 210)
  run(edit crossing, false, 2000)
  crossing
}

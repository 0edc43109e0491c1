// Where the windows and the other lines are, with a shorthand for furnishing a courtyard.
import ./cast { Resident }
import ./courtyard { Neighbor, Sheet }
import ./routine { Routine, Swing, second }
import ./sight { Cloth, Cone, Point }

// The middle of each column of windows.
pub const columns = [300, 450, 600, 750, 900]

// A gaze reaches just past the farther strand's note.
pub table Floor | eye_y: Int | far_y: Int {
  upstairs      | 150        | 470
  downstairs    | 590        | 300
}

pub table Laundry | top: Int | bottom: Int {
  high_towel      | 222      | 262
  short_sheet     | 276      | 378
  long_sheet      | 276      | 460
  low_towel       | 478      | 520
}

// `looks` gives the two ends of the gaze's far edge.
pub fn neighbor(
  who: Resident,
  floor: Floor,
  x: Int,
  looks: (Int, Int),
  routine: Routine,
  sweep: Swing = Swing {},
) -> Neighbor {
  eye = Point { x, y: floor.eye_y }
  Neighbor {
    who,
    routine,
    sweep,
    gaze: Cone { eye, far_y: floor.far_y, left: looks.0, right: looks.1 },
  }
}

pub fn hang(laundry: Laundry, middle: Int, width: Int, drift: Swing = Swing {}) -> Sheet {
  left = middle - width / 2
  Sheet {
    cloth: Cloth { left, top: laundry.top, right: left + width, bottom: laundry.bottom },
    drift,
  }
}

pub fn shutters(period: Duration, opens_at: Duration = 0s, open_for: Duration = 2s) -> Routine {
  Routine { period: ticks(period), opens_at: ticks(opens_at), open_for: ticks(open_for) }
}

pub fn ticks(time: Duration) -> Int { time.ms() * second / 1000 }

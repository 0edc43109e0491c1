import ../rules/evening { Evening }
import ../rules/sight { Point }

// A point is inside if a line going left from it crosses an odd number of edges.
fn encloses(points: [(F64, F64)], x: F64, y: F64) -> Bool {
  var is_inside = false
  for i, (ax, ay) in points {
    (bx, by) = points[(i + 1) % points.size]
    if (ay > y) != (by > y) and ax + (y - ay) / (by - ay) * (bx - ax) < x {
      is_inside = not is_inside
    }
  }

  is_inside
}

test "the light falls just where the rules say that a neighbor can see" {
  courtyard = Evening(each(1..=20)).checked.courtyard
  for neighbor in courtyard.neighbors {
    phase = neighbor.routine.opens_at + 40
    lit = outline(neighbor.gaze_at(phase), courtyard.sheets.map(sheet => sheet.cloth_at(phase)))
    for y in [331, 346, 361, 411, 426, 441] {
      for x in 140..1060 by 3 {
        seen =
          [x - 1, x, x + 1].count(near => courtyard.can_see(neighbor, Point { x: near, y }, phase))

        // A point on the very edge may fall either way.
        if seen == 0 or seen == 3 { expect encloses(lit, F64(x), F64(y)) == (seen == 3) }
      }
    }
  }
}

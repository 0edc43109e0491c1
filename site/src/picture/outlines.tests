// Compares the outline of a beam with the rules, whether it comes from light.stet or from the page.
import ../rules/courtyard { Courtyard, Neighbor }
import ../rules/routine { Phase, Routine }
import ../rules/sight { Point }

// A point is inside if a line going left from it crosses an odd number of edges.
fn encloses(points: [(F64, F64)], x: F64, y: F64) -> Bool {
  var is_inside = false
  for i, (ax, ay) in points {
    (bx, by) = points[(i + 1) % points.size]
    if (ay > y) != (by > y) and ax + (y - ay) / (by - ay) * (bx - ax) < x {
      is_inside = not is_inside
    }
  }

  is_inside
}

// A beam has the same outline while its shutters are closed, so this opens them.
pub fn expect_view(lit: [(F64, F64)], courtyard: Courtyard, neighbor: Neighbor, phase: Phase) {
  looking = Neighbor { ..neighbor, routine: Routine { ..neighbor.routine, opens_at: phase } }
  for y in [331, 346, 361, 411, 426, 441] {
    for x in 140..1060 by 3 {
      seen =
        [x - 1, x, x + 1].count(near => courtyard.can_see(looking, Point { x: near, y }, phase))

      // A point on the very edge may fall either way.
      if seen == 0 or seen == 3 { expect encloses(lit, F64(x), F64(y)) == (seen == 3) }
    }
  }
}

// Works out the outline of what a neighbor can see, so that it can be drawn as a beam of lamplight.
import ../rules/sight { Cloth, Cone }

// Rays are cast this far to each side of a corner, so that one hits the cloth and one passes it.
const graze = 0.01

// The outline starts at the eye. A ray is named by the x at which it would meet the far edge.
pub fn outline(gaze: Cone, cloths: [Cloth]) -> List<(F64, F64)> {
  (eye_x, eye_y) = (F64(gaze.eye.x), F64(gaze.eye.y))
  var points: List<(F64, F64)> = [(eye_x, eye_y)]
  for ray in rays(gaze, cloths) {
    share = cloths.map(cloth => clear_share(gaze, ray, cloth)).min() else 1.0
    points.push((eye_x + (ray - eye_x) * share, eye_y + (F64(gaze.far_y) - eye_y) * share))
  }

  points
}

// The outline can bend only where an upright edge meets a level one, of the same cloth or another.
fn rays(gaze: Cone, cloths: [Cloth]) -> List<F64> {
  (left, right) = (F64(gaze.left), F64(gaze.right))
  var found: List<F64> = [left, right]
  for y in Set.of(cloths.flat_map(cloth => [cloth.top, cloth.bottom, gaze.far_y])) {
    scale = F64(gaze.far_y - gaze.eye.y) / F64(y - gaze.eye.y)
    for x in cloths.flat_map(cloth => [cloth.left, cloth.right]) {
      ray = F64(gaze.eye.x) + F64(x - gaze.eye.x) * scale
      found.extend([ray - graze, ray + graze])
    }
  }

  found.retain(ray => left <= ray <= right)
  found.sort_with((a, b) => a < b)
  found
}

// How much of the ray's length comes before the cloth. That's 1 if it misses.
fn clear_share(gaze: Cone, ray: F64, cloth: Cloth) -> F64 {
  (x_in, x_out) = overlap(gaze.eye.x, ray, cloth.left, cloth.right)
  (y_in, y_out) = overlap(gaze.eye.y, F64(gaze.far_y), cloth.top, cloth.bottom)
  enters = max(max(x_in, y_in), 0.0)
  if enters <= min(min(x_out, y_out), 1.0) { enters } else { 1.0 }
}

// The shares of the way from `start` to `end` at which the range from low to high begins and ends.
fn overlap(start: Int, end: F64, low: Int, high: Int) -> (F64, F64) {
  length = end - F64(start)
  (a, b) = (F64(low - start) / length, F64(high - start) / length)
  (min(a, b), max(a, b))
}

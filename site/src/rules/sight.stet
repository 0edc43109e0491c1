// The geometry of looking. It uses whole numbers, so every answer is exact.

// A place in the picture, where y grows downward.
pub data Point { x: Int, y: Int }

// A piece of laundry. Its edges count as part of it.
pub data Cloth { left: Int, top: Int, right: Int, bottom: Int }

// A field of view: the triangle from an eye to a level edge that runs from `left` to `right`.
pub data Cone { eye: Point, far_y: Int, left: Int, right: Int }

pub fn Cone.holds(self, spot: Point) -> Bool {
  reach = (@far_y - @eye.y).abs()
  depth = if @far_y > @eye.y { spot.y - @eye.y } else { @eye.y - spot.y }
  across = (spot.x - @eye.x) * reach
  0 < depth <= reach and (@left - @eye.x) * depth <= across <= (@right - @eye.x) * depth
}

// A cone holds exactly the points of its triangle, apart from the eye itself. A point is in a
// triangle if it's on the inner side of all three edges.
pub proof fn a_cone_is_its_triangle(cone: Cone, spot: Point) {
  require cone.left < cone.right and cone.far_y != cone.eye.y

  spec left = Point { x: cone.left, y: cone.far_y }
  spec right = Point { x: cone.right, y: cone.far_y }
  spec a = turn(cone.eye, left, spot)
  spec b = turn(left, right, spot)
  spec c = turn(right, cone.eye, spot)
  spec is_inside = (a >= 0 and b >= 0 and c >= 0) or (a <= 0 and b <= 0 and c <= 0)
  claim cone.holds(spot) == (is_inside and spot != cone.eye)
}

// The sign says which way a path through the three points bends.
spec fn turn(a: Point, b: Point, c: Point) -> Int {
  (b.x - a.x) * (c.y - a.y) - (b.y - a.y) * (c.x - a.x)
}

// Whether the cloth touches the straight line from the eye to the spot.
pub fn Cloth.hides(self, eye: Point, spot: Point) -> Bool {
  if max(eye.x, spot.x) < @left or min(eye.x, spot.x) > @right { return false }
  if max(eye.y, spot.y) < @top or min(eye.y, spot.y) > @bottom { return false }

  // The line can now miss the cloth only by having all four corners on one side.
  a = side(eye, spot, @left, @top)
  b = side(eye, spot, @right, @top)
  c = side(eye, spot, @left, @bottom)
  d = side(eye, spot, @right, @bottom)
  not ((a > 0 and b > 0 and c > 0 and d > 0) or (a < 0 and b < 0 and c < 0 and d < 0))
}

// The sign says which side of the line of sight (x, y) is on.
fn side(eye: Point, spot: Point, x: Int, y: Int) -> Int {
  (spot.x - eye.x) * (y - eye.y) - (spot.y - eye.y) * (x - eye.x)
}

// If the point that's `part / whole` of the way from the eye to the spot is on the cloth, then the
// spot is hidden.
pub proof fn nobody_sees_through_cloth(
  cloth: Cloth,
  eye: Point,
  spot: Point,
  part: Int,
  whole: Int,
) {
  require 0 <= part <= whole and whole > 0
  require cloth.left * whole <= eye.x * whole + (spot.x - eye.x) * part <= cloth.right * whole
  require cloth.top * whole <= eye.y * whole + (spot.y - eye.y) * part <= cloth.bottom * whole
  claim cloth.hides(eye, spot)
}

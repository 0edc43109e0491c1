const towel = Cloth { left: 40, top: 40, right: 60, bottom: 50 }
const above = Point { x: 50, y: 0 }

test "a cloth hides what's behind it, and its shadow widens with distance" {
  expect towel.hides(above, Point { x: 50, y: 45 })
  expect not towel.hides(above, Point { x: 50, y: 39 })
  expect towel.hides(above, Point { x: 70, y: 80 })
  expect not towel.hides(above, Point { x: 71, y: 80 })
}

test "what's hidden from one window can be plain from another" {
  spot = Point { x: 50, y: 80 }
  expect towel.hides(above, spot)
  expect not towel.hides(Point { x: 50, y: 200 }, spot)
}

test "a cone looks one way, and only as far as its edge" {
  sign = each(1, -1)
  cone = Cone { eye: above, far_y: 100 * sign, left: 30, right: 150 }
  expect cone.holds(Point { x: 40, y: 50 * sign }) and cone.holds(Point { x: 100, y: 50 * sign })
  expect not cone.holds(Point { x: 39, y: 50 * sign })
  expect not cone.holds(Point { x: 101, y: 50 * sign })
  expect not cone.holds(Point { x: 50, y: 101 * sign })
  expect not cone.holds(Point { x: 50, y: -50 * sign })
}

type Small = Int where 0 <= it <= 8

test "hiding agrees with walking along the line of sight" (a: Small, b: Small, x: Small, y: Small) {
  cloth = Cloth { left: 3, top: 2, right: 5, bottom: 6 }

  // Every distance up to 8 divides this, so the walk lands on each edge that it crosses.
  steps = 840
  var touches = false
  for step in 0..=steps {
    across = a * steps + (x - a) * step
    down = b * steps + (y - b) * step
    if 3 * steps <= across <= 5 * steps and 2 * steps <= down <= 6 * steps { touches = true }
  }

  expect cloth.hides(Point { x: a, y: b }, Point { x, y }) == touches
}

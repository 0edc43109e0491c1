import ./samples { bruna, left_sheet, yard }

const left_spot = Point { x: 550, y: 331 }
const right_spot = Point { x: 650, y: 331 }

test "seeing takes an open shutter and a clear view" {
  courtyard = yard([bruna], [left_sheet])
  expect courtyard.can_see(bruna, right_spot, 359)
  expect not courtyard.can_see(bruna, right_spot, 360)
  expect not courtyard.can_see(bruna, left_spot, 359)
}

test "a sheet that's reeled along takes its shadow with it" {
  courtyard = yard([bruna], [Sheet { ..left_sheet, drift: Swing { distance: 400 } }])
  expect courtyard.can_see(bruna, left_spot, 180)
  expect not courtyard.can_see(bruna, right_spot, 180)
}

test "a sweeping gaze moves on" {
  sweeper = Neighbor { ..bruna, sweep: Swing { distance: 400 } }
  courtyard = yard([sweeper], [])
  expect courtyard.can_see(sweeper, left_spot, 0)
  expect not courtyard.can_see(sweeper, left_spot, 180)
  expect courtyard.can_see(sweeper, Point { x: 800, y: 331 }, 180)
}

test "one word of either note is enough to be exposed" {
  courtyard = yard([bruna], [])
  expect not courtyard.exposes(263, 0)
  expect courtyard.exposes(264, 0)
  expect not courtyard.exposes(264, 360)
}

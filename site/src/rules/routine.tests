test "shutters rattle, open and close on the tick, across the end of a round too" {
  routine = Routine { period: 360, opens_at: 300, open_for: 100 }
  expect [299, 300, 399, 400, 719, 0, 39, 40].map(phase => routine.is_open(phase))
    == [false, true, true, false, true, true, true, false]
  expect [239, 240, 299, 300].map(phase => routine.is_stirring(phase)) == [false, true, true, false]
}

test "a swing goes out and comes back" {
  swing = Swing { distance: -100, period: 360 }
  expect [0, 90, 180, 270, 360].map(phase => swing.offset(phase)) == [0, -50, -100, -50, 0]
}

expect after(719, 1) == 0 and after(0, -1) == 719
expect [0, 594, 600, 601].map(seconds) == ["0.0", "9.9", "10.0", "10.1"]

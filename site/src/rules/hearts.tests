import ./samples { bruna, run, yard }

test "hearts come on arrival, and the bell's needs secrecy as well as speed" {
  var quiet = Crossing(yard([], []))
  run(edit quiet, true, 419)
  expect earned(quiet, 420).count() == 0
  run(edit quiet, true, 1)
  expect earned(quiet, 420).count() == 3
  expect earned(quiet, 419) == Hearts { upper: true, lower: true }

  var watched = Crossing(yard([bruna], []))
  run(edit watched, true, 420)
  expect earned(watched, 420).count() == 0
}

import ./cast { Resident }
import ./courtyard { Neighbor }
import ./samples { bruna, yard }
import ./sight { Cone }

fn dash(start: Phase, ticks: Size) -> Plan { Plan { start, hauls: List.filled(ticks, true) } }

test "a plan passes only if it arrives, and unseen" {
  courtyard = yard([bruna], [])
  expect check(courtyard, dash(228, 420)) is not none
  expect check(courtyard, dash(227, 420)) is none
  expect check(courtyard, dash(228, 419)) is none
}

test "a plan is refused if any one of six neighbors would see it" {
  watcher = Resident.all[each(0..6)]
  looks_up = Cone { ..bruna.gaze, far_y: 0 }
  neighbors = Resident.all.map(who => {
    Neighbor { ..bruna, who, gaze: if who == watcher { bruna.gaze } else { looks_up } }
  })

  expect check(yard(neighbors, []), dash(228, 420)) is not none
  expect check(yard(neighbors, []), dash(227, 420)) is none
}

test "a courtyard is refused if a note can be read while it waits at its balcony" {
  snoop = Neighbor { ..bruna, gaze: Cone { ..bruna.gaze, left: -300, right: -200 } }
  expect rehearse(yard([snoop], []), dash(360, 420)).is_unseen(:upper)
  expect check(yard([snoop], []), dash(360, 420)) is none
}

test "a plan of seven seconds has its bell at nine" {
  expect check(yard([], []), dash(0, 420))?.bell() == 540
}

expect Plan { start: 0, hauls: [true, false, false, true, false, true] }.stops() == 2

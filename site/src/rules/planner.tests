import ./courtyard { Neighbor, Sheet }
import ./routine { Routine }
import ./samples { bruna, yard }
import ./sight { Cloth }

// She looks away for two seconds, and it takes more than two and a half to get past her.
const nosy = Neighbor { ..bruna, routine: Routine { period: 360, opens_at: 0, open_for: 240 } }

test "where one dash will do, that's the plan" {
  checked = solve(yard([bruna], [])) else panic("no plan")
  expect checked.plan.hauls.size == 420 and checked.plan.stops() == 0
}

test "a courtyard with no way across is refused, until there's a sheet to stop behind" {
  expect solve(yard([nosy], [])) is none

  sheet = Sheet { cloth: Cloth { left: 560, top: 270, right: 640, bottom: 470 } }
  expect solve(yard([nosy], [sheet]))?.plan.stops() == 1
}

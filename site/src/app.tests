import test_tabs { css, wait }
import ./player { haul, open_game, pegs }

with test_tabs

test "holding Space moves the notes equally in opposite directions, and letting go stops them" {
  tab = open_game()
  wait(1s)
  expect pegs(tab) == (180, 1020)
  haul(tab, 1s)
  expect pegs(tab) == (300, 900)
  wait(1s)
  expect pegs(tab) == (300, 900)
}

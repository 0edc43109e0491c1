import test_tabs { css, wait }
import ./player { haul, open_game, pegs }

with test_tabs

test "a press on the picture hauls until it ends, even if it ends somewhere else" {
  tab = open_game()
  tab.point_at(css(".stage"), 100.0, 100.0)
  tab.pointer_down()
  wait(1s)
  tab.point_at(css("h1"), 5.0, 5.0)
  tab.pointer_up()
  wait(1s)
  expect pegs(tab) == (300, 900)
}

test "a finger and a key together haul no faster, and the rope stops when both let go" {
  tab = open_game()
  tab.finger_down(css(".stage"), 100.0, 100.0)
  haul(tab, 1s)
  wait(1s)
  tab.finger_up()
  wait(1s)
  expect pegs(tab) == (420, 780)
}

test "leaving the tab lets go of the rope" {
  tab = open_game()
  tab.key_down("space")
  wait(1s)
  tab.hide()
  wait(5s)
  tab.show()
  wait(1s)
  expect pegs(tab) == (300, 900)
}

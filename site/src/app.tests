import test_tabs { css, wait }
import ./player { haul, open_game, pegs }

with test_tabs

test "holding Space moves the notes equally in opposite directions, and letting go stops them" {
  tab = open_game()
  wait(1s)
  expect pegs(tab) == (180, 1020)
  haul(tab, 1s)
  expect pegs(tab) == (300, 900)
  wait(1s)
  expect pegs(tab) == (300, 900)
  expect (player.x_of(tab, ".writing.upper"), player.x_of(tab, ".writing.lower")) == (300, 900)
}

test "the shutters, the beam and the dial all follow Signora Bruna's routine" {
  tab = open_game()
  expect tab.attribute(css(".bruna .slice"), "stroke-dasharray") == "132 360"
  wait(2s)
  expect tab.count(css(".bruna.open, .beam.open")) == 2
  expect tab.attribute(css(".bruna .hand"), "transform") == "rotate(120)"
  wait(300ms)
  expect tab.count(css(".bruna.shut, .beam.shut")) == 2
  wait(3s)
  expect tab.count(css(".bruna.stirring, .beam.stirring")) == 2
  wait(800ms)
  expect tab.count(css(".bruna.open, .beam.open")) == 2
}

test "the beam stops at the sheet, and goes on past its corner" {
  tab = open_game()
  expect player.x_of(tab, ".linen") == 515
  points = tab.attribute(css(".beam"), "points") else ""
  expect points.starts_with("600.0,150.0 270.0,470.0 384.1,470.0 515.0,276.0 ")
}

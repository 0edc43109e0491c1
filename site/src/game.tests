import test_tabs { css, wait }
import ./player { haul, open_evening, open_game, pegs, sneak_across }

with test_tabs

test "a good crossing opens the next evening, and that outlasts a reload" {
  tab = open_game()
  expect tab.is_disabled("Later evening") and tab.is_disabled("Earlier evening")
  sneak_across(tab)
  tab.press("space")
  expect tab.is_visible("Evening 2: The Ransom") and pegs(tab) == (180, 1020)
  expect tab.texts(css(".home .name")) == ["Signora Bruna", "The baker"]

  tab.reload()
  expect tab.is_visible("Evening 2: The Ransom") and tab.is_disabled("Later evening")
  expect tab.count(css(".picker .won")) == 0
  tab.click("Earlier evening")
  expect tab.count(css(".picker .won")) == 3
}

test "a scandal opens nothing" {
  tab = open_game()
  haul(tab, 8.5s)
  expect tab.is_visible("Get one note across unseen to reach the next evening.")
  expect tab.is_disabled("Later evening") and not tab.is_visible("Next evening")
}

test "starting over just after arriving keeps the hearts, and brings no late verdict" {
  tab = open_game()
  wait(3s)
  haul(tab, 3.5s)
  wait(1.5s)
  haul(tab, 3.6s)
  tab.press("r")
  wait(2s)
  expect tab.count(css(".verdict")) == 0 and tab.count(css(".picker .won")) == 3
}

test "Space hauls after a click on Start over, and doesn't press it again" {
  tab = open_game()
  haul(tab, 2s)
  tab.click("Start over")
  haul(tab, 1s)
  expect pegs(tab) == (300, 900)
}

test "two tabs that play at once keep the better result" {
  careful = open_game()
  careless = open_game()
  wait(3s)
  haul(careful, 3.5s)
  careless.key_down("space")
  wait(1.5s)
  haul(careful, 7s)
  expect careless.is_visible("The whole courtyard is talking")
  expect careful.count(css(".picker .won")) == 3 and careless.count(css(".picker .won")) == 3
}

test "the story goes on when nothing can be saved" {
  tab = open_game()
  tab.set_storage_full(true)
  sneak_across(tab)
  tab.click("Next evening")
  expect tab.is_visible("Evening 2: The Ransom")
}

test "a damaged save starts the story afresh" {
  tab = open_game()
  tab.store(:local, "album", "[oops")
  tab.reload()
  expect tab.is_visible("Evening 1: The Sock")
}

test "an invented evening follows the ninth" {
  expect open_evening(10).is_visible("Evening 10: The Bicycle")
}

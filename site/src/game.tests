import test_tabs { becomes_true, css, wait }
import ./player { haul, open_game, pegs, sneak_across }
import ./saves { reaching }

with test_tabs

test "a good crossing opens the next evening, and that outlasts a reload" {
  tab = open_game()
  expect tab.is_disabled("Later evening") and tab.is_disabled("Earlier evening")
  sneak_across(tab)
  tab.press("space")
  expect tab.is_visible("Evening 2: The Ransom") and pegs(tab) == (180, 1020)
  expect tab.texts(css(".home .name")) == ["Signora Bruna", "The baker"]

  tab.reload()
  expect tab.is_visible("Evening 2: The Ransom") and tab.is_disabled("Later evening")
  expect tab.count(css(".picker .won")) == 0
  tab.click("Earlier evening")
  expect tab.count(css(".picker .won")) == 3
}

test "README.md's steps win the first evening, for anyone who sets out within a second" {
  tab = open_game()
  tab.press("r")
  expect tab.count(css(".bruna.open")) == 1
  wait(each(2.2s, 2.7s, 3.2s))
  haul(tab, 3.5s)
  expect tab.texts(css(".elapsed")) == ["3.5 s"]
  wait(2.5s)
  expect tab.texts(css(".elapsed")) == ["6.0 s"] and tab.count(css(".bruna.open")) == 0
  haul(tab, 5s)
  expect tab.is_visible("Nobody saw a thing") and tab.count(css(".prizes li.won")) == 3
  expect tab.has_text(css(".prizes"), "Both unseen by the bell (9.5 of 10 s)")
}

test "a scandal opens nothing" {
  tab = open_game()
  haul(tab, 8.5s)
  expect tab.is_visible("Get one note across unseen to reach the next evening.")
  expect tab.is_disabled("Later evening") and not tab.is_visible("Next evening")
}

test "starting over just after arriving keeps the hearts, and brings no late verdict" {
  tab = open_game()
  wait(3s)
  haul(tab, 3.5s)
  wait(1.5s)
  haul(tab, 3.6s)
  tab.press("r")
  wait(2s)
  expect tab.count(css(".verdict")) == 0 and tab.count(css(".picker .won")) == 3
}

test "Space hauls after a click on Start over, and doesn't press it again" {
  tab = open_game()
  haul(tab, 2s)
  tab.click("Start over")
  haul(tab, 1s)
  expect pegs(tab) == (300, 900)
}

test "two tabs that play at once keep the better result" {
  set_time_limit(2m)
  careful = open_game()
  careless = open_game()
  wait(3s)
  haul(careful, 3.5s)
  careless.key_down("space")
  wait(1.5s)
  haul(careful, 7s)
  expect careless.is_visible("The whole courtyard is talking")
  expect careful.count(css(".picker .won")) == 3 and careless.count(css(".picker .won")) == 3
}

test "the story goes on when nothing can be saved" {
  tab = open_game()
  tab.set_storage_full(true)
  sneak_across(tab)
  tab.click("Next evening")
  expect tab.is_visible("Evening 2: The Ransom")
}

test "a damaged save starts the story afresh" {
  tab = open_game()
  tab.store(:local, "album", "[oops")
  tab.reload()
  expect tab.is_visible("Evening 1: The Sock")
}

test "an invented evening follows the ninth" {
  expect open_game(reaching(10)).is_visible("Evening 10: The Bicycle")
}

test "the demonstration crosses unseen, wins nothing, and hands the rope back" {
  tab = open_game()
  tab.click("Show me how")
  wait(9.5s)
  expect pegs(tab) == (1020, 180) and tab.count(css("mark")) == 0
  wait(1s)
  expect pegs(tab) == (180, 1020) and tab.is_visible("Hold to haul")
  expect tab.texts(css(".count")) == ["0"] and tab.is_disabled("Later evening")
}

test "every chapter's demonstration is safe, even on a slow screen" {
  set_time_limit(2m)
  tab = open_game(reaching(each(2..=10)))
  tab.set_frame_rate(10)
  tab.click("Show me how")
  expect becomes_true(25s, () => pegs(tab) == (1020, 180))
  expect tab.texts(css(".note-card [role=status]")) == ["unseen", "unseen"]
}

test "interrupting the demonstration gives no head start" {
  tab = open_game()
  tab.click("Show me how")
  wait(8s)
  haul(tab, 100ms)
  wait(3s)
  expect pegs(tab) == (180, 1020) and tab.is_disabled("Later evening")
}

test "a good moment to set out comes three seconds into a try" {
  tab = open_game(reaching(5))
  sneak_across(tab, rest: 1s)
  expect tab.is_visible("Nobody saw a thing")
}

test "a slow replay is saved under its own evening, without the bell's heart" {
  tab = open_game(reaching(2))
  tab.click("Earlier evening")
  sneak_across(tab, rest: 7.5s)
  tab.reload()
  expect tab.is_visible("Evening 2: The Ransom") and tab.count(css(".picker .won")) == 0
  tab.click("Earlier evening")
  expect tab.count(css(".picker .won")) == 2
}

test "the bell's heart is shown and saved right up to the bell, and no later" {
  (pause, won) = each((1500ms, 3), (1517ms, 2))
  tab = open_game()
  wait(3s)
  haul(tab, 3.5s)
  wait(1.5s)
  haul(tab, 3.4s)
  wait(pause)
  haul(tab, 1.2s)
  expect tab.count(css(".prizes li.won")) == won and tab.count(css(".picker .won")) == won
}

import test_tabs { css }
import ../player { begin_rumor_try, haul, take_turns }
import ../routes { stolen_sock }

with test_tabs

test "every copy of a rumor word or a secret is marked, and only in a rumor try" {
  tab = begin_rumor_try(1)
  expect tab.texts(css(".note-card .rumor")) == ["stolen", "sock.", "sock"]
  expect tab.texts(css(".writing .marking.rumor + text")) == ["stolen", "sock.", "sock"]
  expect tab.texts(css(".note-card .secret")) == ["confess."]
  expect tab.texts(css(".writing .marking.secret + text")) == ["confess."]
  expect tab.texts(css(".tally p > span")) == ["Rumor", "stolen", "sock", "Secret", "confess"]

  tab.click("Leave the rumor")
  expect tab.count(css(".rumor, .secret, .tally")) == 0
}

test "a word is ticked off as soon as it lands, which doesn't alarm the sweethearts" {
  set_time_limit(2m)
  tab = begin_rumor_try(1)
  calm = tab.count(css("ellipse"))

  // Signora Bruna looks out at 12 seconds.
  take_turns(tab, stolen_sock.until(11.9s))
  expect tab.count(css(".tally .read")) == 0
  test_tabs.wait(200ms)
  expect tab.texts(css(".tally .word:has([aria-label='has landed'])")) == ["stolen"]
  expect tab.texts(css(".marking.read + text")) == ["stolen"]
  expect tab.count(css(".giveaway")) == 1 and tab.count(css("ellipse")) == calm
}

test "a secret shows as soon as it slips, and both sweethearts gape" {
  tab = begin_rumor_try(1)
  calm = tab.count(css("ellipse"))
  haul(tab, 2.2s)
  expect tab.texts(css(".tally .word:has([aria-label='has slipped'])")) == ["confess"]
  expect tab.count(css("ellipse")) == calm + 2
}

test "hearts fly up for a planted rumor, and not for notes that were meant to be read" {
  set_time_limit(2m)
  tab = begin_rumor_try(1)
  player.sneak_across(tab)
  expect tab.count(css(".flutter")) == 0
  tab.click("Try again")
  take_turns(tab, stolen_sock.to_verdict())
  expect tab.count(css(".flutter")) == 14
}

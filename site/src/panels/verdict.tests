import test_tabs { BrowserTab, css, wait }
import ../player { expect_on_screen, haul, open_game, pegs, sneak_across }
import ../rules/cast { Resident }
import ../rules/evening { Evening }
import ../rules/routine { second }
import ../saves { reaching }

with test_tabs

test "a quick, quiet crossing wins three hearts and starts no gossip" {
  tab = open_game()
  sneak_across(tab)
  expect tab.is_visible("Nobody saw a thing")
  expect tab.texts(css("li.won"))
    == ["Mira's note unseen", "Teo's note unseen", "Both unseen by the bell (8.5 of 10 s)"]
  expect tab.count(css(".patch")) == 0
  expect tab.has_text(css(".afterword"), "The sock spends the night")
}

test "a slow one misses the bell" {
  tab = open_game()
  sneak_across(tab, rest: 7.5s)
  expect tab.texts(css(".prizes li:not(.won)")) == ["Both unseen by the bell (14.5 of 10 s)"]
}

test "the gossip is just the word that was glimpsed" {
  tab = open_game()
  player.leak_one_word(tab)
  expect tab.is_visible("One secret kept, one let slip")
  expect tab.texts(css("li.won")) == ["Mira's note unseen"]
  expect tab.texts(css(".patch")) == ["on"]
  expect tab.texts(css(".tellers li")) == ["Signora Bruna tells the whole fish queue: on!"]
}

test "barging across is a scandal, and trying again starts afresh" {
  tab = open_game()
  haul(tab, 8.5s)
  expect tab.is_visible("The whole courtyard is talking")
  expect tab.count(css("li.won, .afterword")) == 0
  expect tab.count(css(".patch .part")) == tab.count(css("mark"))

  tab.press("enter")
  wait(1s)
  expect pegs(tab) == (180, 1020) and tab.count(css("mark")) == 0
  expect tab.texts(css(".elapsed")) == ["0.0 s"]
}

test "a press that outlasts the haul button doesn't haul the next try" {
  tab = open_game()
  tab.point_at("Hold to haul", 20.0, 20.0)
  tab.pointer_down()
  wait(8.5s)
  tab.pointer_up()
  tab.click("Try again")
  wait(500ms)
  expect pegs(tab) == (180, 1020)
}

test "the tellers share out the gossip between them" {
  tab = open_game(reaching(9))
  haul(tab, 8.5s)
  quotes = tab.texts(css(".tellers q"))
  told = quotes.flat_map(
    quote => quote.replace("…", "").replace("!", "").words().list().map(word => "{word}")
  )
  expect quotes.size > 1
  expect told.sorted() == tab.texts(css(".patch .part")).sorted()
}

test "the verdict has every glimpsed word in order, and quotes each from its own reader" {
  tab = open_game(reaching(9))
  haul(tab, 8.5s)
  var attempt = Evening(9).checked.crossing(3 * second)
  while not attempt.has_arrived() { attempt.tick(true) }

  scraps = gossip.overheard(attempt)
  expect tab.texts(css(".patch .part")) == scraps.map(it => it.spoken())
  for who in Resident.all {
    share = scraps.filter(it => it.teller == who).map(it => it.spoken())
    lines = tab.texts(css(".tellers li", showing: who.title))
    if share.is_empty() {
      expect lines.is_empty()
    } else {
      expect lines == ["{who.title} {who.habit}: {share.join("… ")}!"]
    }
  }
}

test "barging both notes through the light wins nothing, though one keeps its watcher busy" {
  tab = open_game()
  wait(1150ms)
  haul(tab, 8.5s)
  expect tab.texts(css("li.won")) == []
  expect tab.is_visible("The whole courtyard is talking") and tab.is_disabled("Later evening")
}

test "gossip goes in the order written, Mira's words and then Teo's" {
  tab = open_game()
  haul(tab, 8.5s)
  expect tab.texts(css(".patch")).join(" ") == "stolen sock back confess sock on purpose"
  expect tab.texts(css(".tellers q")) == ["stolen… sock… back… confess… sock… on… purpose!"]
}

test "the verdict can be put aside to look at the marks, and brought back by the keyboard" {
  tab = open_game()
  haul(tab, 8.5s)
  tab.click("Look at the courtyard")
  expect tab.count(css(".verdict")) == 0 and tab.count(css(".giveaway")) == 2
  tab.press("space")
  expect tab.is_visible("The whole courtyard is talking")

  tab.click("Look at the courtyard")
  tab.click("Try again")
  expect tab.count(css(".giveaway")) == 0
  haul(tab, 8.5s)
  expect tab.is_visible("The whole courtyard is talking")
}

fn hold_on_by_touch(evening: Int, width: Int, height: Int) -> BrowserTab {
  tab = player.open_phone(reaching(evening), width, height)
  tab.finger_down(css(".stage"), 100.0, 100.0)
  wait(8.5s)
  tab.finger_up()
  tab
}

fn expect_headline_and_hearts(tab: BrowserTab, height: Int) {
  expect_on_screen(tab, ".verdict h2", height)
  expect_on_screen(tab, ".prizes li", height, count: 3)
}

test "a long verdict opens at its headline and hearts, and Enter still tries again" {
  set_time_limit(2m)
  tab = hold_on_by_touch(4, 844, 390)
  expect tab.is_visible("The whole courtyard is talking")
  expect tab.count(css(".prizes li:not(.won)")) == 3
  expect_headline_and_hearts(tab, 390)

  tab.press("enter")
  expect tab.count(css(".verdict")) == 0 and pegs(tab) == (180, 1020)
  expect_on_screen(tab, ".stage", 390)
}

test "a long verdict that's been put aside comes back at its headline and hearts" {
  set_time_limit(2m)
  tab = hold_on_by_touch(9, 390, 664)
  expect_headline_and_hearts(tab, 664)
  tab.click("Look at the courtyard")
  tab.click("Show the verdict")
  wait(500ms)
  expect_headline_and_hearts(tab, 664)
}

test "lifting a finger that hauled on into the verdict leaves the keyboard with its main button" {
  set_time_limit(2m)
  tab = player.open_phone(reaching(1), 390, 664)
  tab.finger_down(css(each(".picture", "#haul")), 100.0, 30.0)
  wait(8.5s)
  tab.finger_up()
  expect tab.is_focused("Try again")
}

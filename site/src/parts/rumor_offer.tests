// The offer of a rumor, and the try that it leads to.
import json
import test_tabs { BrowserTab, becomes_true, css, wait }
import ../player { begin_rumor_try, haul, open_game, pegs, replay_won_evening, take_turns }
import ../routes { only_stolen, stolen_and_his_sock, stolen_sock, unseen }
import ../rules/album { Album, Memory }
import ../rules/evening
import ../rules/gossip { Scrap }
import ../rules/rumor { Thimble }

with test_tabs

const sock_outcome =
  "Signora Bruna sits up all night with a broom, guarding her stockings from the Sock Thief."

fn saved(tab: BrowserTab) -> Album {
  json.try_decode<Album>(tab.stored(:local, "album") else "") else panic("nothing is saved")
}

fn is_rumor_try(tab: BrowserTab) -> Bool {
  expect tab.is_visible("Leave the rumor") != tab.is_visible(css(".bell"))
  tab.is_visible("Leave the rumor")
}

test "a rumor isn't offered with no hearts, or with only Mira's" {
  tab = open_game()
  wait(6s)
  expect not tab.screen().contains("rumor")
  player.leak_one_word(tab)
  expect tab.is_visible("One secret kept, one let slip") and not tab.screen().contains("rumor")
}

test "the rumor's hauling in an ordinary try wins Teo's heart and no thimble, and earns the offer" {
  set_time_limit(2m)
  tab = open_game()
  player.leak_one_word(tab)
  tab.click("Try again")
  take_turns(tab, stolen_sock.to_verdict())
  expect tab.texts(css("li.won")) == ["Teo's note unseen"]
  expect tab.texts(css(".patch")) == ["stolen", "sock", "back"]
  expect saved(tab).memory(1).thimble is none

  tab.click("Plant a rumor")
  expect is_rumor_try(tab) and pegs(tab) == (180, 1020)
}

test "a save from before there were rumors earns the offer" {
  tab = open_game()
  tab.store(
    :local,
    "album",
    `{"evenings":[[1,{"hearts":{"upper":true,"lower":true,"bell":false},"gossip":[]}]]}`,
  )
  tab.reload()
  wait(1s)
  expect not tab.is_visible("Plant a rumor")
  tab.click("Earlier evening")
  expect tab.is_visible("Plant a rumor")
}

test "planting a rumor wins the thimble however long it takes, and changes nothing else" {
  set_time_limit(2m)
  tab = begin_rumor_try(1)
  before = saved(tab).memory(1)
  take_turns(tab, stolen_sock.to_verdict())
  expect tab.is_visible("The rumor is planted") and tab.count(css(".prizes, .slip")) == 0
  expect tab.texts(css("mark")) == ["stolen", "sock.", "back?"]
  expect tab.texts(css(".patch")) == ["stolen", "sock"]
  expect tab.texts(css(".afterword")) == [sock_outcome]

  scraps = [Scrap { text: "stolen", teller: :bruna }, Scrap { text: "sock", teller: :bruna }]
  thimble = Thimble { scraps, outcome: sock_outcome }
  expect saved(tab).evenings.values() == [Memory { ..before, thimble }]
}

test "starting over just short of planting wins nothing, and begins another rumor try" {
  set_time_limit(2m)
  tab = begin_rumor_try(1)
  before = saved(tab)
  take_turns(tab, stolen_sock.just_short())
  tab.press("r")
  wait(5s)
  expect is_rumor_try(tab) and pegs(tab) == (180, 1020) and tab.count(css("mark")) == 0
  expect saved(tab) == before
}

test "an unread word leaves a blank patch and no line, and an earlier thimble stays" {
  set_time_limit(2m)
  tab = begin_rumor_try(1)
  take_turns(tab, stolen_sock.to_verdict())
  before = saved(tab)
  tab.click("Try again")
  take_turns(tab, only_stolen.to_verdict())
  expect tab.is_visible("The rumor didn't take") and tab.texts(css("mark")) == ["stolen"]
  expect tab.texts(css(".patch")) == ["stolen", ""] and tab.count(css(".afterword")) == 0
  expect saved(tab) == before and before.thimble_count() == 1
}

test "a rumor's words can come from different notes" {
  set_time_limit(2m)
  tab = begin_rumor_try(1)
  take_turns(tab, stolen_and_his_sock.to_verdict())
  expect tab.texts(css(".upper mark")) == ["stolen"] and tab.texts(css(".lower mark")) == ["sock"]
  expect tab.is_visible("The rumor is planted")
}

test "just holding on gives the secret away, and the verdict says to whom" {
  tab = begin_rumor_try(1)
  before = saved(tab)
  haul(tab, 8.5s)
  expect tab.is_visible("A secret got out") and tab.texts(css(".patch")) == ["stolen", "sock"]
  expect tab.texts(css(".slip")) == ["Signora Bruna read the secret: confess"]
  expect tab.count(css(".afterword")) == 0 and saved(tab) == before
}

test "a quick, quiet rumor try wins neither the thimble nor the bell's heart" {
  set_time_limit(2m)
  tab = begin_rumor_try(1)
  before = saved(tab)
  take_turns(tab, unseen.to_verdict())
  expect tab.texts(css(".patch")) == ["", ""] and tab.count(css("mark, .afterword")) == 0
  expect saved(tab) == before and tab.count(css(".picker .won")) == 2
}

test "a button leaves the rumor, and so does changing evening or reloading" {
  set_time_limit(2m)
  tab = begin_rumor_try(1)
  tab.click("Leave the rumor")
  expect not is_rumor_try(tab)

  tab.click("Plant a rumor")
  haul(tab, 8.5s)
  tab.click("Leave the rumor")
  expect not is_rumor_try(tab) and pegs(tab) == (180, 1020)

  tab.click("Plant a rumor")
  tab.click("Later evening")
  expect not is_rumor_try(tab)
  tab.click("Earlier evening")
  expect not is_rumor_try(tab)

  tab.click("Plant a rumor")
  tab.reload()
  tab.click("Earlier evening")
  expect not is_rumor_try(tab)
}

test "switching just after the notes arrive doesn't carry a try over to the other kind" {
  set_time_limit(2m)
  tab = replay_won_evening(1)
  take_turns(tab, stolen_sock.just_across())
  tab.click("Plant a rumor")
  take_turns(tab, unseen.just_across())
  tab.click("Leave the rumor")
  wait(2s)
  expect saved(tab).thimble_count() == 0 and tab.count(css(".picker .won")) == 2
}

test "Show me plants each rumor, saves nothing, and hands back a fresh rumor try" {
  set_time_limit(3m)
  number = each(1..=10)
  plot = evening.find_plot(number) else panic("it has no rumor")
  tab = begin_rumor_try(number)
  before = saved(tab)
  tab.set_frame_rate(10)
  tab.click("Show me how")
  expect becomes_true(25s, () => pegs(tab) == (1020, 180))
  seen = tab.texts(css("mark"))
  expect plot.rumor.words.all(word => rumor.is_among(word, seen))
  expect not plot.rumor.secrets.any(word => rumor.is_among(word, seen))

  wait(1.5s)
  expect is_rumor_try(tab) and pegs(tab) == (180, 1020) and saved(tab) == before

  tab.click("Leave the rumor")
  tab.click("Show me how")
  expect becomes_true(25s, () => pegs(tab) == (1020, 180))
  expect tab.count(css("mark")) == 0
}

test "an evening opens before its rumor is checked, and says so if it has none" {
  set_time_limit(2m)
  tab = replay_won_evening(42)
  tab.reload()
  tab.click("Earlier evening")
  expect tab.texts(css(".offer")) == ["Thinking up a rumor…"]
  haul(tab, 1s)
  expect tab.texts(css(".offer")) == ["This evening has no rumor to plant."]
  expect not tab.is_visible("Plant a rumor")
}

test "a rumor in one tab and an ordinary try in another each keep what they win" {
  set_time_limit(2m)
  schemer = begin_rumor_try(1)
  other = open_game()
  other.click("Earlier evening")
  take_turns(schemer, stolen_sock.just_short())
  other.click("Start over")
  take_turns(other, unseen.just_short())
  for tab in [schemer, other] { tab.key_down("space") }
  wait(2s)
  expect saved(schemer).thimble_count() == 1 and saved(schemer).memory(1).hearts.count() == 3
}

import test_tabs { BrowserTab, css, wait }
import ../player { haul, open_game, pegs, sneak_across, take_turns }
import ../routes { burn_the_sock, stolen_sock }
import ../rules/gossip { Scrap }
import ../rules/hearts { Hearts }
import ../rules/rumor { Thimble }
import ../saves { album_of, both_notes, having_won, reaching }

with test_tabs

test "notes that arrive unseen join the correspondence" {
  tab = open_game()
  sneak_across(tab)
  expect tab.texts(css(".count")) == ["2"]
  tab.click("Letters")
  expect tab.texts(css(".letter i"))
    == ["I have stolen your sock. Want it back?", "I confess. I dropped my sock on purpose."]
  expect tab.texts(css(".letter small")) == ["Mira", "Teo"]
  expect tab.count(css(".letters .patch")) == 0
}

test "a note that was read leaves a gap, and its gossip is remembered" {
  tab = open_game()
  player.leak_one_word(tab)
  tab.reload()
  expect tab.texts(css(".count")) == ["1"]
  tab.click("Letters")
  expect tab.texts(css(".letter i")) == ["I have stolen your sock. Want it back?"]
  expect tab.texts(css(".gap")) == ["Teo's note was read on the way."]
  expect tab.texts(css(".patch")) == ["on"]
}

test "opening the letters lets go of the rope and stops the clock" {
  tab = open_game()
  tab.key_down("space")
  wait(500ms)
  tab.click("Letters")
  expect tab.is_visible("Nothing yet. Each note that arrives unseen is kept here.")
  wait(5s)
  tab.click("Close")
  expect tab.texts(css(".elapsed")) == ["0.5 s"]
  wait(1s)
  expect pegs(tab) == (240, 960)
}

test "the letters run on past the courtship, and any evening can be replayed" {
  tab = open_game(reaching(11))
  tab.click("Letters")
  expect tab.texts(css("h3"))[8..] == ["9. The Answer", "10. The Bicycle"]
  expect tab.texts(css(".letter i")).last() == "Lend me your shameless bicycle."
  tab.click("Replay evening 3")
  expect tab.is_visible("Evening 3: The Figs") and tab.count(css("dialog")) == 0
}

test "a second try's gossip replaces the first's, and a later scandal loses no letter" {
  tab = open_game()
  player.leak_one_word(tab)
  tab.click("Try again")
  haul(tab, 8.5s)
  scandal = tab.texts(css(".patch"))
  expect scandal.size > 1 and tab.is_visible("The whole courtyard is talking")

  tab.reload()
  tab.click("Letters")
  expect tab.texts(css(".patch")) == scandal
  expect tab.texts(css(".letter i")) == ["I have stolen your sock. Want it back?"]
}

test "a try that's given up just short of the balconies saves nothing" {
  tab = open_game()
  haul(tab, 6.9s)
  expect tab.count(css("mark")) > 0
  tab.press("r")
  wait(2s)
  expect tab.stored(:local, "album") is none
}

test "gossip that was saved in the order it was read keeps that order" {
  tab = open_game()
  scraps = `[{"text":"purpose.","teller":"bruna"},{"text":"stolen","teller":"bruna"}]`
  tab.store(:local, "album", `{"evenings":[[1,{"gossip":` + scraps + `}]]}`)
  tab.reload()
  tab.click("Letters")
  expect tab.texts(css(".patch")) == ["purpose", "stolen"]
}

test "the afterword comes once both letters are in" {
  set_time_limit(2m)
  tab = open_game()
  player.leak_one_word(tab)
  tab.click("Letters")
  expect tab.count(css(".letters .afterword")) == 0
  tab.click("Replay evening 1")
  sneak_across(tab)
  tab.click("Letters")
  expect tab.texts(css(".letters .afterword")) == [
    "The sock spends the night on Mira's windowsill. Teo goes about with one cold foot, beaming.",
  ]
}

test "a planted rumor outlasts a reload, with its thimble, its patches and its line" {
  set_time_limit(2m)
  tab = player.begin_rumor_try(1)
  expect tab.count(css(".thimble")) == 0
  take_turns(tab, stolen_sock.to_verdict())
  tab.reload()
  expect tab.count(css(".picker .thimble")) == 0
  tab.click("Earlier evening")
  expect tab.count(css(".picker .thimble")) == 1 and tab.count(css(".picker .won")) == 2
  expect tab.is_visible("Supper bell at 10 s")

  tab.click("Letters")
  expect tab.texts(css(".thimbles")) == ["1 thimble"] and tab.count(css(".exchange .thimble")) == 1
  expect tab.texts(css(".exchange > .sampler .patch")) == ["on"]
  expect tab.texts(css(".planted .patch")) == ["stolen", "sock"]
  expect tab.has_text(css(".planted .outcome"), "the Sock Thief")
}

test "an evening that's saved but can't be reached is neither counted nor listed" {
  tab = open_game()
  won = `{"hearts":{"upper":true,"lower":true},"thimble":{"patches":[],"outcome":""}}`
  tab.store(:local, "album", `{"evenings":[[1,` + won + `],[3,` + won + `]]}`)
  tab.reload()
  expect tab.is_visible("Evening 2: The Ransom") and tab.texts(css(".count")) == ["2"]
  tab.click("Letters")
  expect tab.texts(css(".thimbles")) == ["1 thimble"] and tab.texts(css("h3")) == ["1. The Sock"]
}

test "only an entry with both letters offers its rumor, which is played on that evening" {
  tab = player.replay_won_evening(2)
  tab.click("Later evening")
  tab.click("Letters")
  expect tab.texts(css(".thimbles")) == ["0 thimbles"]
  tab.click("Plant a rumor")
  expect tab.is_visible("Evening 2: The Ransom") and tab.count(css("dialog")) == 0
  expect tab.texts(css(".tally .word")) == ["singing", "figs", "ransom"]
}

test "an invented evening's entry offers its rumor without a visit" {
  set_time_limit(2m)
  tab = open_game(having_won(10))
  tab.click("Letters")
  wait(100ms)
  tab.click("Plant a rumor")
  expect tab.is_visible("Evening 10: The Bicycle")
  expect tab.texts(css(".tally .word")) == ["haunted", "bicycle", "lend"]
}

test "letting go of a Space that was hauling doesn't close the letters" {
  set_time_limit(2m)
  tab = open_game()
  wait(3s)
  tab.key_down("space")
  wait(1.5s)
  tab.click("Letters")
  for _ in 0..5 { tab.key_repeat("space") }
  tab.key_up("space")
  wait(3s)
  expect tab.count(css(".letters")) == 1 and tab.texts(css(".elapsed")) == ["1.5 s"]
  expect tab.texts(css(".note-card [role=status]")) == ["unseen", "unseen"]

  tab.press(each("space", "enter", "escape"))
  wait(1s)
  expect tab.count(css(".letters")) == 0 and tab.texts(css(".elapsed")) == ["2.5 s"]
  expect pegs(tab) == (360, 840)
  haul(tab, 500ms)
  expect pegs(tab) == (420, 780)
}

// The first evening has been won, so the letters have buttons of every kind.
test "a key that was already down does nothing in the letters, and works once it's pressed again" {
  set_time_limit(3m)
  key = each("space", "enter", "escape", "tab", "r")
  tab = player.replay_won_evening(1)
  tab.set_frame_rate(10)
  for button in ["Close", "Replay evening 1", "Plant a rumor"] {
    for repeats in [0, 1, 5] {
      tab.focus("Hold to haul")
      tab.key_down(key)
      tab.click("Letters")
      target = if button == "Plant a rumor" { css(".invitation button") } else { "{button}" }
      tab.focus(target)
      before = tab.screen()
      for _ in 0..repeats { tab.key_repeat(key) }
      tab.key_up(key)
      wait(500ms)
      expect tab.screen() == before and tab.is_focused(target)
      tab.click("Close")
    }
  }

  tab.click("Letters")
  tab.key_down(key)
  if key == "tab" { tab.key_repeat(key) }
  tab.key_up(key)
  expect tab.count(css(".letters")) == if key is "tab" | "r" { 1 } else { 0 }
  if key == "tab" { expect tab.is_focused(css(".invitation button")) }
}

test "a finger or a mouse button that was already down presses nothing in the letters" {
  set_time_limit(3m)
  is_finger = each(true, false)
  tab = open_game()

  // The letters open over the picture in the first of these, and below it in the second.
  tab.resize(each(1280, 390), 900)
  tab.click("Letters")
  close = tab.bounding_box("Close")
  tab.click("Close")

  // One of these is under the Close button, and the other is outside the letters.
  page = tab.bounding_box(css("main"))
  for (x, y) in [(close.x + 10.0 - page.x, close.y + 10.0), (5.0, 700.0)] {
    tab.point_at(css("main"), x, y)
    if is_finger { tab.finger_down(css("main"), x, y) } else { tab.pointer_down() }
    tab.press_in("Letters", "enter")
    if is_finger { tab.finger_up() } else { tab.pointer_up() }
    wait(500ms)
    expect tab.count(css(".letters")) == 1
    tab.tap("Close")
    expect tab.count(css(".letters")) == 0
  }

  tab.tap("Letters")
  expect tab.count(css(".letters")) == 1
}

// Holding on arrives at 7 seconds, and Show me at 9.4.
test "nothing moves behind the letters, whenever in a try they're opened" {
  set_time_limit(3m)
  is_demonstration = each(false, true)
  moment = each(0s, 4s, 7.5s, 9.7s)
  tab = open_game()
  tab.set_frame_rate(10)
  if is_demonstration { tab.click("Show me how") } else { tab.key_down("space") }
  wait(moment)
  tab.click("Letters")
  before = (pegs(tab), tab.attribute(css(".hand"), "transform"), tab.texts(css("main")))
  wait(3s)
  expect (pegs(tab), tab.attribute(css(".hand"), "transform"), tab.texts(css("main"))) == before
}

test "a verdict that's due while the letters are open comes as they close, unless the try is left" {
  set_time_limit(2m)
  button = each("Close", "Replay evening 1")
  tab = open_game()
  tab.set_frame_rate(10)
  haul(tab, 7.5s)
  tab.click("Letters")
  wait(2s)
  tab.click(button)
  if button == "Close" {
    expect tab.is_visible("The whole courtyard is talking") and tab.is_focused("Try again")
  } else {
    wait(2s)
    expect tab.count(css(".verdict")) == 0 and pegs(tab) == (180, 1020)
  }
}

fn expect_entries_fit(tab: BrowserTab) {
  tab.click("Letters")
  expect not tab.overflows_horizontally(css(".letters"))
  letters = tab.bounding_box(css(".letters"))
  for box in tab.bounding_boxes(css(".exchange :is(button, .letter, .sampler)")) {
    expect letters.x <= box.x and box.x + box.width <= letters.x + letters.width
  }
}

test "the entry of a planted rumor fits the narrowest phone" {
  set_time_limit(3m)
  tab = player.open_phone(album_of(7, both_notes), 320, 568)
  tab.click("Earlier evening")
  wait(1s)
  tab.click("Plant a rumor")
  take_turns(tab, burn_the_sock.to_verdict())
  tab.reload()
  expect_entries_fit(tab)
  expect tab.texts(css(".exchange:has(.thimble) h3")) == ["7. The Confession"]
}

test "so does every entry of a save with all the hearts and thimbles of 22 evenings" {
  set_time_limit(3m)
  var saved = album_of(22, Hearts { upper: true, lower: true, bell: true })
  scraps = [Scrap { text: "scandalous", teller: :bruna }, Scrap { text: "accordion", teller: :pia }]
  for number in 1..=22 {
    saved.plant(number, Thimble { scraps, outcome: "It spreads." })
  }

  tab = player.open_phone(saved, 320, 568)
  expect_entries_fit(tab)
  expect tab.count(css(".exchange .thimble")) == 22
}

import test_tabs { BrowserTab, css, wait }
import ./player { expect_on_screen, haul, open_game, open_phone, pegs }
import ./saves { album_of, both_notes, having_won, reaching }

with test_tabs

test "holding Space moves the notes equally in opposite directions, and letting go stops them" {
  tab = open_game()
  wait(1s)
  expect pegs(tab) == (180, 1020)
  haul(tab, 1s)
  expect pegs(tab) == (300, 900)
  wait(1s)
  expect pegs(tab) == (300, 900)
  expect (player.x_of(tab, ".writing.upper"), player.x_of(tab, ".writing.lower")) == (300, 900)
}

test "each kind of try has its own hint" {
  tab = player.replay_won_evening(1)
  hint = css(".hint")
  expect tab.texts(hint) == [
    "Get both love notes across unread. Haul while her shutters are shut, and stop behind the sheet.",
  ]
  tab.click("Show me how")
  expect tab.texts(hint)
    == ["Here is one safe way across. Press at any time to take your own turn."]
  tab.click("Plant a rumor")
  expect tab.texts(hint) == ["Let the neighbors read each ringed word, but no blacked-out secret."]
  tab.click("Show me how")
  expect tab.texts(hint)
    == ["Here is one way to plant it. Press at any time to take your own turn."]
}

test "the shutters, the beam and the dial all follow Signora Bruna's routine" {
  tab = open_game()
  expect tab.attribute(css(".bruna .slice"), "stroke-dasharray") == "132 360"
  wait(2s)
  expect tab.count(css(".bruna.open, .beam.open")) == 2
  expect tab.attribute(css(".bruna .hand"), "transform") == "rotate(120)"
  wait(300ms)
  expect tab.count(css(".bruna.shut, .beam.shut")) == 2
  wait(3s)
  expect tab.count(css(".bruna.stirring, .beam.stirring")) == 2
  wait(800ms)
  expect tab.count(css(".bruna.open, .beam.open")) == 2
}

test "the beam stops at the sheet, and goes on past its corner" {
  tab = open_game()
  expect player.x_of(tab, ".linen") == 515
  points = tab.attribute(css(".beam"), "points") else ""
  expect points.starts_with("600.0,150.0 270.0,470.0 384.1,470.0 515.0,276.0 ")
}

test "a reeled sheet is drawn where the rules have it" {
  tab = open_game(reaching(6))
  expect player.x_of(tab, ".linen") == 732
  wait(1s)
  expect player.x_of(tab, ".linen") == 757
}

test "the picture and the haul button fit a phone and a laptop" {
  set_time_limit(2m)
  (width, height) = each((360, 700), (768, 1000), (1366, 650))
  tab = open_game()
  tab.resize(width, height)
  expect not tab.overflows_horizontally(css("html"))
  button = tab.bounding_box("Hold to haul")
  expect button.y + button.height <= F64(height)
}

test "aimless clicking breaks nothing" {
  set_time_limit(2m)
  tab = open_game(reaching(3))
  tab.set_frame_rate(10)
  tab.run_random_steps(40)
  (upper, lower) = pegs(tab)
  expect upper + lower == 1200
}

test "the Colonel's beam sweeps with his spyglass" {
  tab = open_game(reaching(5))
  expect tab.attribute(css(".beam"), "points")?.ends_with(" 922.0,470.0") == true
  wait(1s)
  expect tab.attribute(css(".beam"), "points")?.ends_with(" 870.0,470.0") == true
}

test "the rope's stripes travel clockwise with the notes" {
  tab = open_game()
  haul(tab, 1s)
  expect tab.attribute(css("[stroke-dashoffset]"), "stroke-dashoffset") == "-120"
}

test "on a phone that's turned sideways, trying again brings the upstairs windows back" {
  set_time_limit(2m)
  tab = open_game(reaching(9))
  tab.resize(667, 375)
  tab.set_frame_rate(10)
  haul(tab, 8.5s)
  tab.click("Try again")
  expect tab.bounding_box(css(".bruna .dial")).y >= 0.0
}

test "however a try begins, the whole courtyard is on the screen" {
  set_time_limit(5m)
  (width, height) = each((320, 568), (568, 320), (667, 375), (844, 390), (1366, 650))
  tab = open_game(reaching(9))
  tab.resize(width, height)
  tab.reload()
  tab.set_frame_rate(10)
  expect_on_screen(tab, ".stage", height)

  for button in ["Start over", "Earlier evening", "Show me how"] {
    tab.click(button)
    expect_on_screen(tab, ".stage", height)
  }

  // This button acts as it's pressed, so it may have scrolled away by the release.
  tab.hover("Take my turn")
  tab.pointer_down()
  tab.pointer_up()
  expect tab.is_visible("Hold to haul")
  expect_on_screen(tab, ".stage", height)

  for button in ["Try again", "Next evening"] {
    haul(tab, 8.5s)
    tab.click(button)
    expect_on_screen(tab, ".stage", height)
  }

  tab.click("Letters")
  tab.click("Replay evening 1")
  expect_on_screen(tab, ".stage", height)
  tab.press_in("Hold to haul", "r")
  expect_on_screen(tab, ".stage", height)
}

fn expect_beside_picture(tab: BrowserTab, target: Str, width: Int, height: Int) {
  box = tab.bounding_box(target)
  expect box.x >= 0.0 and box.x + box.width <= F64(width)
  expect box.y >= 0.0 and box.y + box.height <= F64(height)
  expect not box.overlaps(tab.bounding_box(css(".stage")))
}

test "a sideways phone shows the clock and the bell along with the whole picture" {
  set_time_limit(3m)
  (width, height) = each((568, 320), (667, 375), (844, 390))
  tab = open_game()
  tab.resize(width, height)
  expect_on_screen(tab, ".stage", height)
  for part in [".elapsed", ".bell"] { expect_beside_picture(tab, css(part), width, height) }
}

test "the offer, and then the longest rumor and its secret, fit the screen with the whole picture" {
  set_time_limit(3m)
  tab = player.replay_won_evening(3)
  for (width, height) in [
    (360, 700), (568, 320), (667, 375), (844, 390), (768, 1000), (1366, 650),
  ] {
    tab.resize(width, height)
    for target in ["Plant a rumor", css(".clock")] {
      expect_beside_picture(tab, target, width, height)
    }

    tab.click("Plant a rumor")
    expect_on_screen(tab, ".stage", height)
    expect_beside_picture(tab, css(".tally"), width, height)
    expect not tab.overflows_horizontally(css("html"))
    tab.click("Leave the rumor")
  }
}

test "a thimble beside the longest title doesn't push the picture off a phone" {
  set_time_limit(3m)
  var saved = having_won(5)
  saved.plant(5, rumor.Thimble { scraps: [], outcome: "" })
  tab = open_game(saved)
  tab.click("Earlier evening")
  for (width, height) in [(320, 568), (568, 320), (667, 375), (844, 390)] {
    tab.resize(width, height)
    expect_on_screen(tab, ".stage", height)
    expect_beside_picture(tab, css(".thimble"), width, height)
  }
}

fn expect_fit_on_sideways_phones(tab: BrowserTab, beside: Str) {
  for (width, height) in [(780, 360), (800, 360), (812, 375), (844, 390), (932, 430), (568, 320)] {
    tab.resize(width, height)
    expect_on_screen(tab, ".stage", height)
    expect_beside_picture(tab, css(beside), width, height)
  }
}

test "a sideways phone has the whole picture and the clock on first reaching an evening" {
  set_time_limit(3m)
  tab = open_phone(reaching(each(1..=11)), 568, 320)
  expect_fit_on_sideways_phones(tab, ".clock")
}

test "a sideways phone has the whole picture in a replay, and in a rumor try" {
  set_time_limit(10m)
  tab = open_phone(album_of(22, both_notes), 568, 320)
  for number in reverse 1..=22 {
    tab.click("Earlier evening")
    if number > 11 { continue }
    expect_fit_on_sideways_phones(tab, ".clock")
    expect test_tabs.becomes_true(1s, () => tab.is_visible("Plant a rumor"))
    tab.click("Plant a rumor")
    expect_fit_on_sideways_phones(tab, ".tally")
  }
}

// What a player does and sees, for the page tests to share.
import json
import test_tabs { BrowserTab, css, open_blank_tab, wait }
import ./rules/album { Album }
import ./rules/gossip { Scrap }
import ./saves

// Without a save of its own, the tab has whatever an earlier tab has saved.
fn load(tab: BrowserTab, saved: Album?) {
  // Sound would move a test from the simulated browser to Chromium, which is much slower.
  tab.store(:local, "muted", "true")
  if saved is some(album) { tab.store(:local, "album", json.encode(album)) }
  tab.visit("/")
}

pub fn open_game(saved: Album? = none) -> BrowserTab {
  tab = open_blank_tab()
  load(tab, saved)

  // Waiting half a frame makes later waits end between frames, so that they count exact ticks.
  wait(8ms)
  tab
}

// A touch screen has larger buttons than a window of the same size.
pub fn open_phone(saved: Album, width: Int, height: Int) -> BrowserTab {
  tab = open_blank_tab()
  tab.add_touch_screen()
  tab.resize(width, height)
  load(tab, saved)
  tab.set_frame_rate(10)
  tab
}

// Goes back to an evening with both notes' hearts and a word of gossip, and waits for its offer.
pub fn replay_won_evening(number: Int) -> BrowserTab {
  tab = open_game(saves.having_won(number, gossip: [Scrap { text: "on", teller: :bruna }]))
  tab.click("Earlier evening")
  wait(1s)
  tab
}

pub fn begin_rumor_try(number: Int) -> BrowserTab {
  tab = replay_won_evening(number)
  tab.click("Plant a rumor")
  tab
}

pub fn haul(tab: BrowserTab, time: Duration) {
  tab.key_down("space")
  wait(time)
  tab.key_up("space")
}

// The first number in a transform such as "translate(180 310)".
pub fn x_of(tab: BrowserTab, selector: Str) -> Int {
  transform = tab.attribute(css(selector), "transform") else panic("it has no transform")
  (x, _) = (transform.strip_prefix("translate(") else "").cut(' ')
  x.to_int() else panic("its transform has another form")
}

pub fn pegs(tab: BrowserTab) -> (Int, Int) { (x_of(tab, ".note.upper"), x_of(tab, ".note.lower")) }

// Just `count` elements match, and none is above or below a window of this height.
pub fn expect_on_screen(tab: BrowserTab, selector: Str, height: Int, count: Int = 1) {
  boxes = tab.bounding_boxes(css(selector))
  expect boxes.size == count
  for box in boxes {
    expect box.y.round() >= 0.0 and (box.y + box.height).round() <= F64(height)
  }
}

// Crosses the first courtyard from its first tick. The notes stop behind the sheet at 6.5 seconds,
// and Signora Bruna's shutters close at 8.2, and then every 6.
pub fn sneak_across(tab: BrowserTab, rest: Duration = 1.5s) {
  wait(3s)
  haul(tab, 3.5s)
  wait(rest)
  haul(tab, 3.5s)
  wait(1.1s)
}

// Crosses the first courtyard, but first lets the word "on" of Teo's note poke into the light.
pub fn leak_one_word(tab: BrowserTab) {
  haul(tab, 800ms)
  wait(2.2s)
  haul(tab, 2.7s)
  wait(3s)
  haul(tab, 5s)
}

// Presses and releases the rope by turns, at these times from now.
pub fn take_turns(tab: BrowserTab, turns: [Duration]) {
  var now = 0s
  for i, turn in turns {
    if i % 2 == 0 { wait(turn - now) } else { haul(tab, turn - now) }
    now = turn
  }
}

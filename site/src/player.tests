// What a player does and sees, for the page tests to share.
import json
import test_tabs { BrowserTab, css, open_tab, wait }
import ./rules/album { Album }
import ./rules/gossip { Scrap }
import ./rules/hearts { Hearts }

// Sound would move a test from the simulated browser to Chromium, which is much slower.
fn open_muted() -> BrowserTab {
  tab = open_tab("/")
  tab.store(:local, "muted", "true")
  tab
}

// Waiting half a frame makes later waits end between frames, so that they count exact ticks.
pub fn open_game() -> BrowserTab {
  tab = open_muted()
  wait(8ms)
  tab
}

pub fn haul(tab: BrowserTab, time: Duration) {
  tab.key_down("space")
  wait(time)
  tab.key_up("space")
}

// The first number in a transform such as "translate(180 310)".
pub fn x_of(tab: BrowserTab, selector: Str) -> Int {
  transform = tab.attribute(css(selector), "transform") else panic("it has no transform")
  (x, _) = (transform.strip_prefix("translate(") else "").cut(' ')
  x.to_int() else panic("its transform has another form")
}

pub fn pegs(tab: BrowserTab) -> (Int, Int) { (x_of(tab, ".note.upper"), x_of(tab, ".note.lower")) }

// Crosses the first courtyard from its first tick. The notes stop behind the sheet at 6.5 seconds,
// and Signora Bruna's shutters close at 8.2, and then every 6.
pub fn sneak_across(tab: BrowserTab, rest: Duration = 1.5s) {
  wait(3s)
  haul(tab, 3.5s)
  wait(rest)
  haul(tab, 3.5s)
  wait(1.1s)
}

// Opens the game for someone who has won one heart on each evening before this one.
pub fn open_evening(number: Int) -> BrowserTab {
  open_album(album_of(number - 1, Hearts { upper: true }))
}

// The save of someone who has won these hearts on each of the first evenings.
pub fn album_of(evenings: Int, won: Hearts) -> Album {
  var saved = Album()
  for number in 1..=evenings { saved.record(number, won, []) }
  saved
}

// A touch screen has larger buttons than a window of the same size.
pub fn open_phone(saved: Album, width: Int, height: Int) -> BrowserTab {
  tab = test_tabs.open_blank_tab()
  tab.add_touch_screen()
  tab.resize(width, height)
  tab.store(:local, "muted", "true")
  tab.store(:local, "album", json.encode(saved))
  tab.visit("/")
  tab.set_frame_rate(10)
  tab
}

pub fn open_album(saved: Album) -> BrowserTab {
  tab = open_muted()
  tab.store(:local, "album", json.encode(saved))
  tab.reload()
  wait(8ms)
  tab
}

// Crosses the first courtyard, but first lets the word "on" of Teo's note poke into the light.
pub fn leak_one_word(tab: BrowserTab) {
  haul(tab, 800ms)
  wait(2.2s)
  haul(tab, 2.7s)
  wait(3s)
  haul(tab, 5s)
}

// Opens this evening for someone who has both notes' hearts on it, and a word of gossip.
pub fn open_won_evening(number: Int) -> BrowserTab {
  var saved = Album()
  for earlier in 1..number { saved.record(earlier, Hearts { upper: true }, []) }
  saved.record(number, Hearts { upper: true, lower: true }, [Scrap { text: "on", teller: :bruna }])
  tab = open_album(saved)
  tab.click("Earlier evening")
  wait(1s)
  tab
}

pub fn open_rumor(number: Int) -> BrowserTab {
  tab = open_won_evening(number)
  tab.click("Plant a rumor")
  tab
}

// Presses and releases the rope by turns, at these times from now.
pub fn take_turns(tab: BrowserTab, turns: [Duration]) {
  var now = 0s
  for i, turn in turns {
    if i % 2 == 0 { wait(turn - now) } else { haul(tab, turn - now) }
    now = turn
  }
}

// In the first courtyard, this lets Signora Bruna read Mira's "stolen", "back?" and "sock."
pub fn dangle_the_sock(tab: BrowserTab) { take_turns(tab, [3s, 6.5s, 8.5s, 9.6s, 14.5s, 18s]) }

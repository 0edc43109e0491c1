import test_tabs { css, wait }
import ../player { haul, open_game, pegs }

with test_tabs

test "the clock waits for the first haul, and then runs through a stop" {
  tab = open_game()
  wait(2s)
  expect tab.texts(css(".clock > span")) == ["0.0 s", "Supper bell at 10 s"]
  haul(tab, 500ms)
  wait(1s)
  expect tab.texts(css(".elapsed")) == ["1.5 s"]
}

test "the button hauls while Enter is held on it" {
  tab = open_game()
  tab.focus("Hold to haul")
  tab.key_down("enter")
  wait(1s)
  tab.key_up("enter")
  wait(1s)
  expect pegs(tab) == (300, 900)
}

// Teo's peg stops at 924. The beam's edge crosses his rows at 869, 884 and 900, and the middles of
// their first words are at 893, 896 and 897.
test "the one word that pokes into the light is marked, counted and repeated at the window" {
  tab = open_game()
  expect tab.texts(css(".note-card [role=status]")) == ["unseen", "unseen"]
  haul(tab, 800ms)
  wait(600ms)
  expect tab.texts(css(".note-card [role=status]")) == ["unseen", "1 word read"]
  expect tab.texts(css("mark")) == ["on"]
  expect tab.texts(css(".writing text.read")) == ["on"]
  expect tab.texts(css(".whisper")) == ["on"]
  wait(1s)
  expect tab.count(css(".whisper")) == 0
}

test "the button names Space, except on a touch screen" {
  set_time_limit(2m)
  has_touch = each(false, true)
  tab = test_tabs.open_blank_tab()
  if has_touch { tab.add_touch_screen() }
  tab.visit("/")
  expect tab.is_visible(css("#haul kbd")) == not has_touch
}

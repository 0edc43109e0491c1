import test_tabs { BoundingBox, BrowserTab, css, wait }
import ../player { begin_rumor_try, haul, open_game, take_turns }
import ../routes { burn_the_sock }
import ../saves { reaching }

with test_tabs

// Holds on from this far into a try, until the verdict shows.
fn hold_on(number: Int, from: Duration) -> BrowserTab {
  tab = open_game(reaching(number))
  tab.set_frame_rate(10)
  wait(from)
  haul(tab, 8.5s)
  tab
}

fn patches(tab: BrowserTab, panel: Str) -> Text { tab.texts(css("{panel} .patch")).join(" / ") }

fn reopen_letters(tab: BrowserTab) {
  tab.reload()
  tab.click("Letters")
}

const baker = "rgb(168, 56, 111)"
const nino = "rgb(179, 90, 14)"
const pia = "rgb(31, 106, 140)"
const anselmo = "rgb(107, 74, 158)"

// The color of each part of the patch that has these words.
fn colors(tab: BrowserTab, panel: Str, words: Str) -> List<Text> {
  at = tab.texts(css("{panel} .patch")).find(words) else panic("there's no such patch")

  // Patches and cross-stitches take turns.
  parts = "{panel} .patch:nth-child({2 * at + 1}) .part"
  List.filled_by(tab.count(css(parts)), i => {
    style = tab.attribute(css("{parts}:nth-child({i + 1})"), "style") else panic("it has no style")
    style.replace("background-color: ", "").replace(";", "")
  })
}

const six_patches = "stolen / sock / back / confess / sock / on purpose"

test "a little word shares the next word's patch, in the verdict and in Letters" {
  tab = hold_on(1, 0s)
  expect patches(tab, ".verdict") == six_patches
  reopen_letters(tab)
  expect patches(tab, ".letters") == six_patches
}

test "the counts and the tellers' lines still go word by word" {
  tab = hold_on(1, 1s)
  expect patches(tab, ".verdict") == "back / confess / dropped / my sock / on purpose"
  expect tab.texts(css(".note-card.lower [role=status]")) == ["6 words read"]
  expect tab.texts(css(".tellers q")) == ["back… confess… dropped… my… sock… on… purpose!"]
}

test "each part of a patch has its own reader's color, also after a reload" {
  set_time_limit(4m)
  tab = hold_on(4, 0s)
  for panel in [".verdict", ".letters"] {
    expect patches(tab, panel)
      == "Meet / me / behind / the chapel / at midnight / warned / a drunken / goat"
    expect colors(tab, panel, "at midnight") == [baker, nino]
    reopen_letters(tab)
  }
}

test "a little word keeps its capital" {
  expect patches(hold_on(6, 6s), ".verdict") == "The doctor / says / incurable / Good"
}

test "a patch runs on through a second little word" {
  set_time_limit(4m)
  tab = hold_on(11, 9s)
  for panel in [".verdict", ".letters"] {
    expect patches(tab, panel)
      == "I / dreamt / of your scandalous / tomatoes / Bring / your criminal / umbrella"
    expect colors(tab, panel, "of your scandalous") == [nino, pia, anselmo]
    reopen_letters(tab)
  }
}

// The game saved this for holding on through the first evening, when each word had its own patch.
const old_save = `{"evenings":[[1,{"hearts":{"upper":false,"lower":false,"bell":false},"gossip":[`
  + `{"text":"stolen","teller":"bruna"},{"text":"sock.","teller":"bruna"},`
  + `{"text":"back?","teller":"bruna"},{"text":"confess.","teller":"bruna"},`
  + `{"text":"sock","teller":"bruna"},{"text":"on","teller":"bruna"},`
  + `{"text":"purpose.","teller":"bruna"}]}]]}`

test "gossip that's already saved keeps its patches, until new gossip replaces it" {
  set_time_limit(4m)
  seven_patches = "stolen / sock / back / confess / sock / on / purpose"
  tab = open_game()
  tab.set_frame_rate(10)
  tab.store(:local, "album", old_save)
  reopen_letters(tab)
  expect patches(tab, ".letters") == seven_patches

  // A quiet try saves the album again, with the old gossip in it.
  tab.click("Replay evening 1")
  player.sneak_across(tab)
  reopen_letters(tab)
  expect tab.count(css(".letter")) == 2 and patches(tab, ".letters") == seven_patches

  tab.click("Replay evening 1")
  haul(tab, 8.5s)
  tab.click("Letters")
  expect patches(tab, ".letters") == six_patches
}

test "a rumor keeps a patch for each word, and is filed under its own evening" {
  set_time_limit(4m)
  tab = begin_rumor_try(7)
  tab.set_frame_rate(10)
  take_turns(tab, burn_the_sock.to_verdict())
  expect tab.is_visible("The rumor is planted") and patches(tab, ".verdict") == "burn / the / sock"

  reopen_letters(tab)
  entry = ".exchange:has(.thimble)"
  expect tab.texts(css("{entry} h3")) == ["7. The Confession"]
  expect patches(tab, "{entry} .planted") == "burn / the / sock" and tab.count(css(".planted")) == 1
  tab.click("Close")
  for number in reverse 1..=8 {
    expect tab.count(css(".picker .thimble")) == if number == 7 { 1 } else { 0 }
    if number > 1 { tab.click("Earlier evening") }
  }
}

fn middle(box: BoundingBox) -> F64 { box.y + box.height / 2.0 }

fn share_a_row(a: BoundingBox, b: BoundingBox) -> Bool { a.y < middle(b) < a.y + a.height }

// The patches take several rows and are all on the cloth, and the cloth is on the screen. Each two
// that are side by side have a stitch between them, and there are no other stitches.
fn expect_neat_rows(tab: BrowserTab, panel: Str, width: Int) {
  cloth = tab.bounding_box(css("{panel} .sampler"))
  boxes = tab.bounding_boxes(css("{panel} .patch"))
  stitches = tab.bounding_boxes(css("{panel} .cross-stitch")).filter(it => it.width > 0.0)
  expect cloth.x >= 0.0 and cloth.x + cloth.width <= F64(width)

  var pairs = 0
  for i, patch in boxes {
    expect cloth.x < patch.x and patch.x + patch.width < cloth.x + cloth.width
    expect cloth.y < patch.y and patch.y + patch.height < cloth.y + cloth.height
    if i == 0 or not share_a_row(boxes[i - 1], patch) { continue }
    expect stitches[pairs].overlaps(boxes[i - 1]) and stitches[pairs].overlaps(patch)
    pairs += 1
  }

  expect stitches.size == pairs and 0 < pairs < boxes.size - 1
}

test "on a phone no patch is cut off, and cross-stitches go only between patches" {
  set_time_limit(4m)
  tab = hold_on(11, 9s)
  tab.set_reduced_motion(true)
  for width in [390, 320] {
    tab.resize(width, 800)
    expect_neat_rows(tab, ".verdict", width)
    tab.click("Letters")
    expect_neat_rows(tab, ".letters", width)
    tab.click("Close")
  }
}

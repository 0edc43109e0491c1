// The game is played by eye, so these play a try both on the page and by the rules alone, and read
// the picture back.
import test_tabs { BoundingBox, BrowserTab, css, wait }
import ../player
import ../rules/evening { Evening }
import ../rules/routine { second }
import ../rules/sight { Point }
import ./outlines

with test_tabs

fn begin(number: Int) -> Crossing { Evening(number).checked.crossing(3 * second) }

fn play(tab: BrowserTab, edit attempt: Crossing, is_hauling: Bool, time: Duration) {
  if is_hauling { player.haul(tab, time) } else { wait(time) }
  for _ in 0..time.ms() * second / 1000 { attempt.tick(is_hauling) }
}

fn nth(index: Int, selector: Str) -> Text { ":nth-child({index + 1} of {selector})" }

fn translation(to: Point) -> Text { "translate({to.x} {to.y})" }

fn corners(points: Str) -> List<(F64, F64)> {
  points.words().list().map(pair => {
    (x, y) = pair.cut(',')
    (x.to_float() else panic("a corner has no x"), y?.to_float() else panic("a corner has no y"))
  })
}

fn expect_neighbors(tab: BrowserTab, attempt: Crossing) {
  (neighbors, phase) = (attempt.courtyard.neighbors, attempt.phase)
  expect (tab.count(css(".home")), tab.count(css(".beam"))) == (neighbors.size, neighbors.size)
  for i, neighbor in neighbors {
    hours = neighbor.routine
    mood = if hours.is_open(phase) {
      "open"
    } else if hours.is_stirring(phase) {
      "stirring"
    } else {
      "shut"
    }

    home = "[transform='{translation(neighbor.gaze.eye)}'] > .home.{neighbor.who.name}.{mood}"
    degrees = hours.since_opening(phase) * 360 / hours.period
    expect tab.attribute(css("{home} .hand"), "transform") == "rotate({degrees})"
    expect tab.attribute(css("{home} .slice"), "pathLength") == "{hours.period}"
    expect tab.attribute(css("{home} .slice"), "stroke-dasharray")
      == "{hours.open_for} {hours.period}"

    // A beam with the other floor's lamplight would fade out in the wrong place.
    direction = if neighbor.gaze.eye.y == Floor.downstairs.eye_y {
      ".upward"
    } else {
      ":not(.upward)"
    }

    beam = css("{nth(i, ".beam")}.{mood}{direction}")
    lit = corners(tab.attribute(beam, "points") else panic("a beam has no outline"))
    outlines.expect_view(lit, attempt.courtyard, neighbor, phase)
  }
}

fn expect_sheets(tab: BrowserTab, attempt: Crossing) {
  expect tab.count(css(".linen")) == attempt.courtyard.sheets.size
  for i, sheet in attempt.courtyard.sheets {
    cloth = sheet.cloth_at(attempt.phase)
    corner = Point { x: cloth.left, y: cloth.top }
    expect tab.attribute(css(nth(i, ".linen")), "transform") == translation(corner)
  }
}

fn expect_note(tab: BrowserTab, attempt: Crossing, strand: Strand) {
  (peg, writing) = (strand.peg(attempt.hauled), ".writing.{strand.name}")
  expect tab.attribute(css(".note.{strand.name}"), "transform") == translation(peg)
  expect tab.attribute(css(writing), "transform") == translation(peg)
  expect tab.is_visible(css(".note.{strand.name} .read")) != attempt.is_unseen(strand)

  words = attempt.courtyard.note(strand).words
  expect tab.texts(css("{writing} text")) == words.map(word => word.text)
  for i, word in words {
    spot = word.spot(strand, attempt.hauled)
    drawn = "{writing} {nth(i, "text")}"
    expect tab.attribute(css(drawn), "x") == "{spot.x - peg.x}"
    expect tab.attribute(css(drawn), "y") == "{spot.y - peg.y}"
    expect tab.is_visible(css("{drawn}.read")) == attempt.was_read(strand, word)
  }
}

test "every window, beam, sheet and word is drawn as the rules have it" {
  set_time_limit(3m)
  number = each(1..=11)
  tab = player.open_evening(number)
  var attempt = begin(number)
  for (is_hauling, time) in [(true, 1.7s), (false, 1.2s), (true, 2.2s)] {
    play(tab, edit attempt, is_hauling, time)
    expect_neighbors(tab, attempt)
    expect_sheets(tab, attempt)
    for strand in Strand.all { expect_note(tab, attempt, strand) }
  }
}

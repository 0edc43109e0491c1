// The game is played by eye, so these play a try both on the page and by the rules alone, and read
// the picture back.
import test_tabs { BoundingBox, BrowserTab, css, wait }
import ../player
import ../rules/evening { Evening }
import ../rules/routine { second }
import ../rules/sight { Point }
import ../saves { reaching }
import ./outlines

with test_tabs

fn begin(number: Int) -> Crossing { Evening(number).checked.crossing(3 * second) }

fn play(tab: BrowserTab, edit attempt: Crossing, is_hauling: Bool, time: Duration) {
  if is_hauling { player.haul(tab, time) } else { wait(time) }
  for _ in 0..time.ms() * second / 1000 { attempt.tick(is_hauling) }
}

fn nth(index: Int, selector: Str) -> Text { ":nth-child({index + 1} of {selector})" }

fn translation(to: Point) -> Text { "translate({to.x} {to.y})" }

fn corners(points: Str) -> List<(F64, F64)> {
  points.words().list().map(pair => {
    (x, y) = pair.cut(',')
    (x.to_float() else panic("a corner has no x"), y?.to_float() else panic("a corner has no y"))
  })
}

fn expect_neighbors(tab: BrowserTab, attempt: Crossing) {
  (neighbors, phase) = (attempt.courtyard.neighbors, attempt.phase)
  expect (tab.count(css(".home")), tab.count(css(".beam"))) == (neighbors.size, neighbors.size)
  for i, neighbor in neighbors {
    hours = neighbor.routine
    mood = if hours.is_open(phase) {
      "open"
    } else if hours.is_stirring(phase) {
      "stirring"
    } else {
      "shut"
    }

    home = "[transform='{translation(neighbor.gaze.eye)}'] > .home.{neighbor.who.name}.{mood}"
    degrees = hours.since_opening(phase) * 360 / hours.period
    expect tab.attribute(css("{home} .hand"), "transform") == "rotate({degrees})"
    expect tab.attribute(css("{home} .slice"), "pathLength") == "{hours.period}"
    expect tab.attribute(css("{home} .slice"), "stroke-dasharray")
      == "{hours.open_for} {hours.period}"

    // A beam with the other floor's lamplight would fade out in the wrong place.
    direction = if neighbor.gaze.eye.y == Floor.downstairs.eye_y {
      ".upward"
    } else {
      ":not(.upward)"
    }

    beam = css("{nth(i, ".beam")}.{mood}{direction}")
    lit = corners(tab.attribute(beam, "points") else panic("a beam has no outline"))
    outlines.expect_view(lit, attempt.courtyard, neighbor, phase)
  }
}

fn expect_sheets(tab: BrowserTab, attempt: Crossing) {
  expect tab.count(css(".linen")) == attempt.courtyard.sheets.size
  for i, sheet in attempt.courtyard.sheets {
    cloth = sheet.cloth_at(attempt.phase)
    corner = Point { x: cloth.left, y: cloth.top }
    expect tab.attribute(css(nth(i, ".linen")), "transform") == translation(corner)
  }
}

fn expect_note(tab: BrowserTab, attempt: Crossing, strand: Strand) {
  (peg, writing) = (strand.peg(attempt.hauled), ".writing.{strand.name}")
  expect tab.attribute(css(".note.{strand.name}"), "transform") == translation(peg)
  expect tab.attribute(css(writing), "transform") == translation(peg)
  expect tab.is_visible(css(".note.{strand.name} .read")) != attempt.is_unseen(strand)

  giveaway = ".giveaway.{strand.name}"
  if attempt.glimpses.filter(it => it.strand == strand).min_by(it => it.elapsed) is some(first) {
    expect tab.attribute(css(giveaway), "transform")
      == translation(first.word.spot(strand, first.hauled))
    expect tab.attribute(css("{giveaway} .stitch"), "stroke") == "{first.reader.who.color}"
  } else {
    expect tab.count(css(giveaway)) == 0
  }

  words = attempt.courtyard.note(strand).words
  expect tab.texts(css("{writing} text")) == words.map(word => word.text)
  for i, word in words {
    spot = word.spot(strand, attempt.hauled)
    drawn = "{writing} {nth(i, "text")}"
    expect tab.attribute(css(drawn), "x") == "{spot.x - peg.x}"
    expect tab.attribute(css(drawn), "y") == "{spot.y - peg.y}"
    expect tab.is_visible(css("{drawn}.read")) == attempt.was_read(strand, word)
  }
}

test "every window, beam, sheet and word is drawn as the rules have it" {
  set_time_limit(3m)
  number = each(1..=11)
  tab = player.open_game(reaching(number))
  var attempt = begin(number)
  for (is_hauling, time) in [(true, 1.7s), (false, 1.2s), (true, 2.2s)] {
    play(tab, edit attempt, is_hauling, time)
    expect_neighbors(tab, attempt)
    expect_sheets(tab, attempt)
    for strand in Strand.all { expect_note(tab, attempt, strand) }
  }
}

test "each word that's read is traced from its reader's eye, and repeated at their window" {
  tab = player.open_game(reaching(9))
  var attempt = begin(9)
  var most_at_once = 0
  for _ in 0..12 {
    play(tab, edit attempt, true, 500ms)
    latest = attempt.courtyard.neighbors.flat_map(neighbor => {
      fresh = attempt.glimpses.filter(
        it => it.reader == neighbor and attempt.elapsed - it.elapsed < second
      )
      Strand.all.filter_map(strand => fresh.last_where(it => it.strand == strand))
    })

    most_at_once = max(most_at_once, latest.size)
    expect tab.texts(css(".whisper")) == latest.map(it => it.word.text)
    for i, glimpse in latest {
      (eye, spot) = (glimpse.reader.gaze.eye, glimpse.word.spot(glimpse.strand, glimpse.hauled))
      expect tab.attribute(css(nth(i, ".thread")), "d") == "M{eye.x} {eye.y}L{spot.x} {spot.y}"
    }
  }

  expect most_at_once >= 2
}

// What the picture should show, in the rules' units. It isn't taken from frame.stet, which it
// checks.
const shown = BoundingBox { x: -60.0, y: -20.0, width: 1320.0, height: 740.0 }

// Where the browser has laid out each match, in the rules' units.
fn boxes(tab: BrowserTab, selector: Str) -> List<BoundingBox> {
  stage = tab.bounding_box(css(".stage"))
  scale = shown.width / stage.width
  tab.bounding_boxes(css(selector)).map(box => BoundingBox {
    x: (box.x - stage.x) * scale + shown.x,
    y: (box.y - stage.y) * scale + shown.y,
    width: box.width * scale,
    height: box.height * scale,
  })
}

// Italics lean and hems wave, by less than half a letter.
fn is_near(drawn: F64, exact: Int) -> Bool { (drawn - F64(exact)).abs() < 3.5 }

fn is_centered(box: BoundingBox, spot: Point) -> Bool {
  is_near(box.x + box.width / 2.0, spot.x) and is_near(box.y + box.height / 2.0, spot.y)
}

// A style, or a transform further out, could move things whose own attributes are right.
test "a real browser lays the fullest courtyards out as the rules have them" {
  set_time_limit(2m)
  number = each(8, 9)
  tab = player.open_game(reaching(number))
  var attempt = begin(number)
  courtyard = attempt.courtyard

  // The windows come first, while no shutter can be halfway through its swing.
  expect boxes(tab, ".beam").size == courtyard.neighbors.size
  expect 0 < tab.count(css(".home.open")) < courtyard.neighbors.size
  for neighbor in courtyard.neighbors {
    (home, eye) = (".home.{neighbor.who.name}", neighbor.gaze.eye)
    expect is_centered(boxes(tab, "{home} > :first-child")[0], eye)
    face = BoundingBox { x: F64(eye.x - 17), y: F64(eye.y - 16), width: 34.0, height: 38.0 }
    closed = boxes(tab, "{home} .shutter").count(shutter => shutter.overlaps(face))
    expect closed == if neighbor.routine.is_open(attempt.phase) { 0 } else { 2 }
  }

  play(tab, edit attempt, true, 500ms)
  for strand in Strand.all {
    written = boxes(tab, ".writing.{strand.name} text")
    for i, word in courtyard.note(strand).words {
      expect is_centered(written[i], word.spot(strand, attempt.hauled))
    }
  }

  hung = boxes(tab, ".linen > :first-child")
  for i, sheet in courtyard.sheets {
    (box, cloth) = (hung[i], sheet.cloth_at(attempt.phase))
    expect is_near(box.x, cloth.left) and is_near(box.x + box.width, cloth.right)
    expect is_near(box.y, cloth.top) and is_near(box.y + box.height, cloth.bottom)
  }
}

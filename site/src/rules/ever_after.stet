// After the courtship the notes keep coming. Each later evening is dreamed up from its number, so
// it's the same for everyone.
import random { Rng }
import ./building { Floor, Laundry, columns, hang }
import ./cast { Resident }
import ./courtyard { Courtyard, Neighbor, Sheet }
import ./line { Strand }
import ./note { Note, middle_row }
import ./planner
import ./routine { Routine, Swing, second }
import ./rumor { Rumor }
import ./safety { Checked }
import ./sight { Point }
import ./story

data Opening { text: Text, verb: Text }

// The sizes of these lists share no factor, so it takes 1,001 notes for one to come round again.
const openings: List<Opening> = [
  Opening { text: "I adore your", verb: "adore" },
  Opening { text: "I dreamt of your", verb: "dreamt" },
  Opening { text: "Bring me your", verb: "bring" },
  Opening { text: "I forgive your", verb: "forgive" },
  Opening { text: "Never hide your", verb: "hide" },
  Opening { text: "I still miss your", verb: "miss" },
  Opening { text: "Lend me your", verb: "lend" },
]

const adjectives: List<Text> = [
  "scandalous", "criminal", "forbidden", "enormous", "suspicious", "wicked", "smuggled",
  "dangerous", "secret", "shameless", "haunted",
]

const nouns: List<Text> = [
  "eyebrows", "pancakes", "accordion", "slippers", "meatballs", "poetry", "elbows", "bicycle",
  "snoring", "tomatoes", "umbrella", "freckles", "tango",
]

fn serial(number: Int, strand: Strand) -> Int { 2 * number + Int(strand) }

fn opening(number: Int, strand: Strand) -> Opening {
  openings[serial(number, strand) % openings.size]
}

fn adjective(number: Int, strand: Strand) -> Text {
  adjectives[serial(number, strand) % adjectives.size]
}

fn noun(number: Int, strand: Strand) -> Text { nouns[serial(number, strand) % nouns.size] }

pub fn note(number: Int, strand: Strand) -> Note {
  Note("{opening(number, strand).text} / {adjective(number, strand)} / {noun(number, strand)}.")
}

// The rumors to choose from, best first. The best pin one note's adjective on the other's noun, and
// keep secret a word that would give the mix-up away.
pub fn rumors(number: Int) -> List<Rumor> {
  (her_adjective, her_noun) = (adjective(number, :upper), noun(number, :upper))
  (his_adjective, his_noun) = (adjective(number, :lower), noun(number, :lower))
  pairs = [
    [his_adjective, her_noun],
    [her_adjective, his_noun],
    [her_adjective, her_noun],
    [his_adjective, his_noun],
  ]
  secrets = [
    her_adjective,
    his_adjective,
    her_noun,
    his_noun,
    opening(number, :upper).verb,
    opening(number, :lower).verb,
  ]
  pairs.flat_map(words => {
    outcome = "By morning, everyone has a cousin who can swear to the {words.join(" ")}."
    secrets.filter(it => not words.has(it)).map(it => Rumor { words, secrets: [it], outcome })
  })
}

pub fn title(number: Int) -> Text {
  subject = noun(number, :upper)
  "The {subject[..1].upper_ascii()}{subject[1..]}"
}

// The first 3,000 invented evenings take 28 sketches on average, and none takes more than 366.
const most_sketches = 1000

// Sketches courtyards until one has a safe crossing that takes some skill but not too much
// patience, or until it runs out of tries.
pub fn invent(number: Int, tries: Size = most_sketches) -> Checked {
  claim terminates
  claim sketch.calls.size <= tries
  claim carries_notes_of(number, result.courtyard)

  var rng = random.new(number)
  for _ in 0..tries {
    courtyard = sketch(edit rng, number)
    if not courtyard.neighbors.all(neighbor => has_a_fair_view(courtyard, neighbor)) { continue }
    checked = planner.solve(courtyard) else continue
    if checked.plan.stops() >= 2 and checked.plan.hauls.size <= 18 * second { return checked }
  }

  planner.solve(spare(number)) else panic("the spare courtyard has no safe crossing")
}

spec fn carries_notes_of(number: Int, courtyard: Courtyard) -> Bool {
  courtyard.upper_note == note(number, :upper) and courtyard.lower_note == note(number, :lower)
}

// If no sketch will do, the evening's notes cross a courtyard from the story.
fn spare(number: Int) -> Courtyard {
  Courtyard {
    ..story.ransom.courtyard,
    upper_note: note(number, :upper),
    lower_note: note(number, :lower),
  }
}

// A neighbor should see a good stretch of the line, and in no beam too thin for a player to notice.
// This is only a sample, taken along the notes' middle rows as the shutters open.
fn has_a_fair_view(courtyard: Courtyard, neighbor: Neighbor) -> Bool {
  widths = Strand.all.flat_map(strand => beam_widths(courtyard, neighbor, strand))
  widths.sum() >= 70 and widths.all(width => width >= 20)
}

fn beam_widths(courtyard: Courtyard, neighbor: Neighbor, strand: Strand) -> List<Int> {
  step = 5
  var widths = List<Int>(), width = 0
  for x in line.left_end..=line.right_end by step {
    spot = Point { x, y: strand.y + middle_row }
    if courtyard.can_see(neighbor, spot, neighbor.routine.opens_at) {
      width += step
    } else if width > 0 {
      widths.push(width)
      width = 0
    }
  }

  widths
}

fn sketch(edit rng: Rng, number: Int) -> Courtyard {
  count = 3 + number % 2
  homes = rng.sample(columns, count)
  var neighbors = List<Neighbor>(), sheets = shelters(edit rng)
  for i, who in rng.sample(Resident.all, count) {
    floor = Floor.all[(number / 2 + i) % 2]
    neighbors.push(move_in(edit rng, who, floor, homes[i]))
    if i == 0 { sheets.push(towel(edit rng, floor, homes[i])) }
  }

  Courtyard {
    neighbors,
    sheets,
    upper_note: note(number, :upper),
    lower_note: note(number, :lower),
  }
}

// Gazes stay between these, clear of the notes that wait at the balconies.
const leftmost_gaze = 260
const rightmost_gaze = 940

fn move_in(edit rng: Rng, who: Resident, floor: Floor, x: Int) -> Neighbor {
  period = second * (if who == :nino { 3 } else { [4, 6, 6, 12][rng.below(4)] })
  routine = Routine {
    period,
    opens_at: rng.below(period),
    open_for: period * rng.between(25, 45) / 100,
  }

  left = max(x - rng.between(160, 320), leftmost_gaze)
  right = min(x + rng.between(160, 320), rightmost_gaze)
  sweep = Swing { distance: if who == :colonel { (right - left) / 2 } else { 0 } }
  building.neighbor(who, floor, x, (left, right - sweep.distance), routine, sweep: sweep)
}

// The notes are always mirror images of each other, so sheets come in pairs that hide both at once.
fn shelters(edit rng: Rng) -> List<Sheet> {
  middle = (line.left_end + line.right_end) / 2
  spread = rng.between(105, 230)
  width = rng.between(120, 136)
  left: Laundry = if rng.chance(0.3) { :short_sheet } else { :long_sheet }
  var sheets: List<Sheet> = [
    hang(left, middle - spread, width),
    hang(:long_sheet, middle + spread, width),
  ]
  if spread >= 180 { sheets.push(hang(:long_sheet, middle, 120)) }
  sheets
}

fn towel(edit rng: Rng, floor: Floor, x: Int) -> Sheet {
  laundry: Laundry = if floor == :upstairs { :high_towel } else { :low_towel }
  drift = Swing { distance: if rng.chance(0.5) { 50 } else { 0 } }
  hang(laundry, x + rng.between(-30, 10), rng.between(50, 70), drift: drift)
}

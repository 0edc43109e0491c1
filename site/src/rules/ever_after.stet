// After the courtship the notes keep coming. Each later evening is dreamed up from its number, so
// it's the same for everyone.
import random { Rng }
import ./building { Floor, Laundry, columns }
import ./cast { Resident }
import ./courtyard { Courtyard, Neighbor, Sheet }
import ./line { Strand }
import ./note { Note }
import ./planner
import ./routine { Routine, Swing, second }
import ./safety { Checked }

// The sizes of these lists share no factor, so it takes 1,001 notes for one to come round again.
const openings: List<Text> = [
  "I adore your", "I dreamt of your", "Bring me your", "I forgive your", "Never hide your",
  "I still miss your", "Lend me your",
]

const adjectives: List<Text> = [
  "scandalous", "criminal", "forbidden", "enormous", "suspicious", "wicked", "smuggled",
  "dangerous", "secret", "shameless", "haunted",
]

const nouns: List<Text> = [
  "eyebrows", "pancakes", "accordion", "slippers", "meatballs", "poetry", "elbows", "bicycle",
  "snoring", "tomatoes", "umbrella", "freckles", "tango",
]

fn noun(number: Int, strand: Strand) -> Text { nouns[(2 * number + Int(strand)) % nouns.size] }

pub fn note(number: Int, strand: Strand) -> Note {
  serial = 2 * number + Int(strand)
  (opening, adjective) = (openings[serial % openings.size], adjectives[serial % adjectives.size])
  Note("{opening} / {adjective} / {noun(number, strand)}.")
}

pub fn title(number: Int) -> Text {
  subject = noun(number, :upper)
  "The {subject[..1].upper_ascii()}{subject[1..]}"
}

// Sketches courtyards until one has a safe crossing that takes some skill but not too much
// patience.
pub fn invent(number: Int) -> Checked {
  var rng = random.new(number)
  loop {
    checked = planner.solve(sketch(edit rng, number)) else continue
    if checked.plan.stops() >= 2 and checked.plan.hauls.size <= 18 * second { return checked }
  }
}

fn sketch(edit rng: Rng, number: Int) -> Courtyard {
  count = 3 + number % 2
  homes = rng.sample(columns, count)
  var neighbors = List<Neighbor>(), sheets = List<Sheet>()
  for i, who in rng.sample(Resident.all, count) {
    floor = Floor.all[i % 2]
    neighbors.push(move_in(edit rng, who, floor, homes[i]))
    sheets.push(laundry_for(edit rng, floor, homes[i]))
  }

  Courtyard {
    neighbors,
    sheets,
    upper_note: note(number, :upper),
    lower_note: note(number, :lower),
  }
}

// Gazes stay between these, clear of the notes that wait at the balconies.
const leftmost_gaze = 260
const rightmost_gaze = 940

fn move_in(edit rng: Rng, who: Resident, floor: Floor, x: Int) -> Neighbor {
  period = second * (if who == :nino { 3 } else { [4, 6, 6, 12][rng.below(4)] })
  routine = Routine {
    period,
    opens_at: rng.below(period),
    open_for: period * rng.between(30, 55) / 100,
  }

  left = max(x - rng.between(160, 320), leftmost_gaze)
  right = min(x + rng.between(160, 320), rightmost_gaze)
  sweep = Swing { distance: if who == :colonel { (right - left) / 2 } else { 0 } }
  building.neighbor(who, floor, x, (left, right - sweep.distance), routine, sweep: sweep)
}

// Everyone has some washing in their way.
fn laundry_for(edit rng: Rng, floor: Floor, x: Int) -> Sheet {
  middle = x + rng.between(-10, 10)
  if rng.chance(0.4) {
    towel: Laundry = if floor == :upstairs { :high_towel } else { :low_towel }
    drift = Swing { distance: if rng.chance(0.4) { 45 } else { 0 } }
    return building.hang(towel, middle, rng.between(60, 80), drift: drift)
  }

  building.hang(
    if rng.chance(0.3) { :short_sheet } else { :long_sheet },
    middle,
    rng.between(100, 126),
  )
}

// Saves for a page test to begin from.
import ./rules/album { Album }
import ./rules/gossip { Scrap }
import ./rules/hearts { Hearts }

pub const both_notes = Hearts { upper: true, lower: true }

// The save of someone who has won these hearts on each of the first evenings.
pub fn album_of(evenings: Int, won: Hearts) -> Album {
  var saved = Album()
  for number in 1..=evenings { saved.record(number, won, []) }
  saved
}

// This opens on the given evening, with one heart on each before it.
pub fn reaching(number: Int) -> Album { album_of(number - 1, Hearts { upper: true }) }

// The given evening has been won too, with both notes' hearts, so this opens on the next.
pub fn having_won(number: Int, gossip: [Scrap] = []) -> Album {
  var saved = reaching(number)
  saved.record(number, both_notes, gossip)
  saved
}

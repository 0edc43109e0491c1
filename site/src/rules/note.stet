// A note is a few short rows of words. Each word has its own place on the paper, so a note that's
// half behind a sheet gives away only the words that stick out.
import ./line { Hauled, Strand }
import ./sight { Point }

pub const width = 108
pub const height = 60

const first_row = 21
const row_height = 15
const word_gap = 4

pub const middle_row = first_row + row_height

// `middle` is measured from the peg.
pub data Word { text: Text, middle: Point, width: Int }

pub data Note { words: List<Word> }

// Lays out text such as "Meet me / at noon", in which a slash starts a new row.
pub fn Note.new(rows: Str) -> Note {
  var words = List<Word>()
  for row_number, row in rows.split('/').list() {
    texts = row.words().list()
    row_width = texts.sum(text => measure(text) + word_gap) - word_gap
    var left = -row_width / 2
    for text in texts {
      middle = Point { x: left + measure(text) / 2, y: first_row + row_number * row_height }
      words.push(Word { text, middle, width: measure(text) })
      left += measure(text) + word_gap
    }
  }

  Note { words }
}

pub fn Note.text(self) -> Text { @words.map(word => word.text).join(" ") }

pub fn Word.spot(self, strand: Strand, hauled: Hauled) -> Point {
  peg = strand.peg(hauled)
  Point { x: peg.x + @middle.x, y: peg.y + @middle.y }
}

// The words that the neighbors read move with their strands, just as the pegs do.
pub proof fn words_ride_their_strands(word: Word, from: Hauled, to: Hauled) {
  claim word.spot(:upper, to).x - word.spot(:upper, from).x == to - from
  claim word.spot(:lower, to).x - word.spot(:lower, from).x == from - to
  claim every strand: Strand { word.spot(strand, to).y == word.spot(strand, from).y }
}

// The picture fits each word to this width, so the rules don't depend on anyone's fonts.
fn measure(text: Str) -> Int { text.bytes.sum(letter_width) }

table letter_width(letter: u8) -> Int {
  'i' or 'j' or 'l' or 'I' or '.' or ',' or '!' or '\'' => 4
  'f' or 'r' or 't'       => 5
  'm' or 'w' or 'A'..='Z' => 9
  else                    => 7
}

// The letters that the sweethearts keep, which are those that have arrived unseen.
import ./album { Album, Memory }
import ./evening
import ./line { Strand }

// A letter has no text if it has only ever arrived after being read.
pub data Letter { key strand: Strand, text: Text? }

pub data Exchange { key number: Int, title: Text, letters: List<Letter>, memory: Memory }

pub fn exchanges(album: Album) -> List<Exchange> {
  // A save that's been edited by hand may name evenings that can't be reached.
  latest = album.latest()
  numbers = album.evenings.keys().filter(number => 1 <= number <= latest)
  numbers.sorted().map(number => {
    memory = album.memory(number)
    letters = Strand.all.map(strand => letter(number, strand, memory))
    Exchange { number, title: evening.title(number), letters, memory }
  })
}

fn letter(number: Int, strand: Strand, memory: Memory) -> Letter {
  if not memory.hearts.keeps(strand) { return Letter { strand, text: none } }
  Letter { strand, text: evening.note(number, strand).text() }
}

// The letters that the sweethearts keep, which are those that have arrived unseen.
import ./album { Album, Memory }
import ./evening
import ./line { Strand }

// A letter has no text if it has only ever arrived after being read.
pub data Letter { key strand: Strand, text: Text? }

pub data Exchange {
  key number: Int,
  title: Text,
  letters: List<Letter>,
  afterword: Text?,
  memory: Memory,
}

// The letter is that evening's note if the note has won its heart, and otherwise it's a gap.
spec fn is_deserved(letter: Letter, number: Int, strand: Strand, memory: Memory) -> Bool {
  letter.strand == strand
    and if memory.hearts.keeps(strand) {
      letter.text == evening.note(number, strand).text()
    } else {
      letter.text is none
    }
}

spec fn is_true_to(exchange: Exchange, album: Album) -> Bool {
  album.evenings.get(exchange.number) == exchange.memory
    and exchange.letters.size == 2
    and is_deserved(exchange.letters[0], exchange.number, :upper, exchange.memory)
    and is_deserved(exchange.letters[1], exchange.number, :lower, exchange.memory)
    and exchange.afterword == afterword(exchange.number, exchange.memory)
}

pub fn exchanges(album: Album) -> List<Exchange> {
  claim every exchange in result { is_true_to(exchange, album) }

  // Each evening that has been reached and played is there once, in order.
  claim every number, _ in album.evenings {
    (any exchange in result { exchange.number == number }) == (1 <= number <= album.latest())
  }

  claim every i in 1..result.size { result[i - 1].number < result[i].number }

  album.played().map(number => {
    memory = album.memory(number)
    letters = Strand.all.map(strand => letter(number, strand, memory))
    Exchange {
      number,
      title: evening.title(number),
      letters,
      afterword: afterword(number, memory),
      memory,
    }
  })
}

fn letter(number: Int, strand: Strand, memory: Memory) -> Letter {
  claim is_deserved(result, number, strand, memory)

  if not memory.hearts.keeps(strand) { return Letter { strand, text: none } }
  Letter { strand, text: evening.note(number, strand).text() }
}

fn afterword(number: Int, memory: Memory) -> Text? {
  claim (result is not none) == (memory.hearts.upper and memory.hearts.lower)

  if memory.hearts.keeps_both() { evening.afterword(number) } else { none }
}

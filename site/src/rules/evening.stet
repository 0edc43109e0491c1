// Evenings are numbered from 1. This is the page's only source of courtyards.
import ./building
import ./ever_after
import ./line { Strand }
import ./note { Note }
import ./planner
import ./plot { Plot }
import ./plotter
import ./safety { Checked }
import ./story

pub data Evening { number: Int, title: Text, hint: Text, afterword: Text, checked: Checked }

pub fn Evening.new(number: Int) -> Evening {
  claim terminates
  claim ever_after.sketch.calls.size <= 1000

  // The album files a try under this number, and the correspondence looks its notes up by it.
  claim result.number == number
  claim every strand: Strand {
    result.checked.courtyard.note(strand) == note(number, strand)
  }

  Evening {
    number,
    title: title(number),
    hint: hint(number),
    afterword: afterword(number),
    checked: check_courtyard(number),
  }
}

fn check_courtyard(number: Int) -> Checked {
  // Stating this a note at a time makes the proof of Evening.new quick.
  claim result.courtyard.upper_note == note(number, :upper)
  claim result.courtyard.lower_note == note(number, :lower)

  chapter = story.chapters.get(number - 1) else return ever_after.invent(number)
  planner.solve(chapter.courtyard) else panic("a chapter has no safe crossing")
}

fn hint(number: Int) -> Text {
  story.chapters.get(number - 1)?.hint
    else "The wedding is in spring. Until then, there's a new courtyard every evening."
}

// A title, an afterword or a note can be had without the work of inventing its courtyard.
pub fn title(number: Int) -> Text {
  story.chapters.get(number - 1)?.title else ever_after.title(number)
}

pub fn afterword(number: Int) -> Text {
  story.chapters.get(number - 1)?.afterword
    else "They could simply use the stairs now. They prefer the clothesline."
}

pub fn note(number: Int, strand: Strand) -> Note {
  chapter = story.chapters.get(number - 1) else return ever_after.note(number, strand)
  chapter.courtyard.note(strand)
}

// The evening's rumor, unless no fair one is found. This can take a second, so it's no part of
// opening the evening.
pub fn find_plot(number: Int) -> Plot? {
  claim if result is some(found) { found.checked == Evening(number).checked }

  checked = Evening(number).checked
  if story.chapters.get(number - 1) is some(chapter) {
    return plot.check(checked, chapter.rumor, chapter.rumor_turns.map(building.ticks))
  }

  plotter.hatch(checked, ever_after.rumors(number))
}

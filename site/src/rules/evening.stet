// Evenings are numbered from 1. This is the page's only source of courtyards.
import ./ever_after
import ./line { Strand }
import ./note { Note }
import ./planner
import ./plot { Plot }
import ./plotter
import ./safety { Checked }
import ./story { Chapter }
import ./building

pub data Evening { number: Int, title: Text, hint: Text, afterword: Text, checked: Checked }

fn stage(chapter: Chapter, number: Int) -> Evening {
  checked = planner.solve(chapter.courtyard) else panic("a chapter has no safe crossing")
  Evening {
    number,
    title: chapter.title,
    hint: chapter.hint,
    afterword: chapter.afterword,
    checked,
  }
}

pub fn Evening.new(number: Int) -> Evening {
  claim terminates
  claim ever_after.sketch.calls.size <= 1000

  // The album files a try under this number, and the correspondence looks its notes up by it.
  claim result.number == number
  claim every strand: Strand {
    result.checked.courtyard.note(strand) == note(number, strand)
  }

  if story.chapters.get(number - 1) is some(chapter) { return stage(chapter, number) }

  Evening {
    number,
    title: ever_after.title(number),
    hint: "The wedding is in spring. Until then, there's a new courtyard every evening.",
    afterword: afterword(number),
    checked: ever_after.invent(number),
  }
}

// A title, an afterword or a note can be had without the work of inventing its courtyard.
pub fn title(number: Int) -> Text {
  story.chapters.get(number - 1)?.title else ever_after.title(number)
}

pub fn afterword(number: Int) -> Text {
  story.chapters.get(number - 1)?.afterword
    else "They could simply use the stairs now. They prefer the clothesline."
}

pub fn note(number: Int, strand: Strand) -> Note {
  chapter = story.chapters.get(number - 1) else return ever_after.note(number, strand)
  chapter.courtyard.note(strand)
}

// The evening's rumor, unless no fair one is found. This can take a second, so it's no part of
// opening the evening.
pub fn find_plot(number: Int) -> Plot? {
  claim if result is some(found) { found.checked == Evening(number).checked }

  checked = Evening(number).checked
  if story.chapters.get(number - 1) is some(chapter) {
    return plot.check(checked, chapter.rumor, chapter.rumor_turns.map(building.ticks))
  }

  plotter.hatch(checked, ever_after.rumors(number))
}

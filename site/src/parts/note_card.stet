// A note at a size that can be read, with its glimpsed words marked.
import ../rules/aim { Aim }
import ../rules/crossing { Crossing }
import ../rules/line { Strand }

pub view NoteCard(attempt: Crossing, strand: Strand, aim: Aim) {
  read_count = attempt.glimpses.count(glimpse => glimpse.strand == strand)

  <figure class="note-card {strand.name}">
    <figcaption>
      <span>"{strand.sender} to {strand.receiver}"</span>
      <span role="status" class.leaked={read_count > 0}>
        if read_count == 0 { "unseen" } else { "{read_count.with_noun("word", "words")} read" }
      </span>
    </figcaption>
    <p>
      for i, word in attempt.courtyard.note(strand).words key i {
        role = aim.role(word.text)
        <span class="word {role.name}">
          if attempt.was_read(strand, word) { <mark>{word.text}</mark> } else { {word.text} }
        </span>
        " "
      }
    </p>
  </figure>
}

// Shows each word being read: a red thread from the reader's eye, and the word on their lips.
import ../rules/crossing { Crossing, Glimpse }
import ../rules/line { Strand }
import ../rules/routine

pub view Whispers(attempt: Crossing) {
  for neighbor in attempt.courtyard.neighbors key neighbor.who {
    recent = attempt.recent_glimpses(neighbor.who, routine.second)
    for strand in Strand.all {
      if recent.last_where(it => it.strand == strand) is some(glimpse) {
        <Whisper key={glimpse.elapsed} glimpse={glimpse}/>
      }
    }
  }
}

view Whisper(glimpse: Glimpse) {
  eye = glimpse.reader.gaze.eye
  spot = glimpse.word.spot(glimpse.strand, glimpse.hauled)
  width = glimpse.word.width * 3 / 2 + 28

  // Both notes can catch an eye at once, so each has its own place to be repeated.
  y = if glimpse.strand == :upper { eye.y - 19 } else { eye.y + 19 }

  <path class="thread" d="M{eye.x} {eye.y}L{spot.x} {spot.y}"/>
  <g class="whisper" transform="translate({eye.x + 40} {y})">
    <path d="M8-4l-26 18 28-4z"/>
    <rect y="-18" width={width} height="36" rx="16"/>
    <text x={width / 2}>{glimpse.word.text}</text>
  </g>
}

// A cross stitch stays where each note first gave a word away.
pub view Giveaways(attempt: Crossing) {
  cross = "M-8-8L8 8M8-8L-8 8"

  for strand in Strand.all {
    glimpse = attempt.first_glimpse(strand) else continue
    spot = glimpse.word.spot(strand, glimpse.hauled)
    <g class="giveaway {strand.name}" transform="translate({spot.x} {spot.y})">
      <path class="edge" d={cross}/>
      <path class="stitch" d={cross} stroke={glimpse.reader.who.color}/>
    </g>
  }
}

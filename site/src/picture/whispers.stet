// Shows each word being read: a red thread from the reader's eye, and the word on their lips.
import ../rules/crossing { Crossing, Glimpse }
import ../rules/routine

pub view Whispers(attempt: Crossing) {
  for neighbor in attempt.courtyard.neighbors key neighbor.who {
    if attempt.recent_glimpse(neighbor.who, routine.second) is some(glimpse) {
      <Whisper key={glimpse.elapsed} glimpse={glimpse}/>
    }
  }
}

view Whisper(glimpse: Glimpse) {
  eye = glimpse.reader.gaze.eye
  spot = glimpse.word.spot(glimpse.strand, glimpse.hauled)
  width = glimpse.word.width * 3 / 2 + 28

  <path class="thread" d="M{eye.x} {eye.y}L{spot.x} {spot.y}"/>
  <g class="whisper" transform="translate({eye.x + 40} {eye.y})">
    <path d="M8-4l-26 18 28-4z"/>
    <rect y="-18" width={width} height="36" rx="16"/>
    <text x={width / 2}>{glimpse.word.text}</text>
  </g>
}

// The loop of rope, its pulleys and the two notes.
import ../rules/aim { Aim }
import ../rules/crossing { Crossing }
import ../rules/line { Hauled, Strand }
import ../rules/note { Word }
import ../rules/rumor { Role }

const left_axle = 84
const right_axle = 1116
const top = Strand.upper.y
const bottom = Strand.lower.y
const radius = (bottom - top) / 2

pub view Rope(hauled: Hauled) {
  turn = "A{radius} {radius} 0 0 1"
  path = "M{left_axle} {top}H{right_axle}{turn} {right_axle} {bottom}H{left_axle}{turn} {left_axle} {top}"

  for x in [left_axle, right_axle] { <Pulley x={x} degrees={hauled * 57 / radius}/> }
  <path d={path} fill="none" stroke="#f6e3bd" stroke-width="4"/>
  <path
    d={path}
    fill="none"
    stroke="#c8385a"
    stroke-width="4"
    stroke-dasharray="7 14"
    stroke-dashoffset={-hauled}
  />
}

view Pulley(x: Int, degrees: Int) {
  <g transform="translate({x} {top + radius}) rotate({degrees})" fill="none" stroke="#d9a05b">
    <circle r={radius - 5} stroke-width="7"/>
    <path d="M-34 0h68M-17-29l34 58M17-29l-34 58" stroke-width="3.5"/>
    <circle r="7" fill="#3a2433" stroke-width="3"/>
  </g>
}

// Paper and writing are drawn apart, so that light can fall on the one without dimming the other.
pub view Paper(attempt: Crossing, strand: Strand) {
  peg = strand.peg(attempt.hauled)

  <g class="note {strand.name}" transform="translate({peg.x} {peg.y})">
    <rect
      class="paper"
      class.read={not attempt.is_unseen(strand)}
      x={-note.width / 2}
      y="6"
      width={note.width}
      height={note.height}
      rx="2"
    />
    <rect x="-3" y="-8" width="6" height="20" rx="2" fill="#b9793c"/>
  </g>
}

pub view Writing(attempt: Crossing, strand: Strand, aim: Aim) {
  peg = strand.peg(attempt.hauled)

  <g class="writing {strand.name}" transform="translate({peg.x} {peg.y})">
    for i, word in attempt.courtyard.note(strand).words key i {
      role = aim.role(word.text)
      is_read = attempt.was_read(strand, word)
      if role != :plain { <Marking word={word} role={role} is_read={is_read}/> }
      <text
        class="is-{role.name}"
        class.read={is_read}
        x={word.middle.x}
        y={word.middle.y}
        textLength={word.width}
        lengthAdjust="spacingAndGlyphs"
      >
        {word.text}
      </text>
    }
  </g>
}

// A ring round a rumor's word, or a bar behind a secret.
view Marking(word: Word, role: Role, is_read: Bool) {
  <rect
    class="marking {role.name}"
    class.read={is_read}
    x={word.middle.x - word.width / 2 - 2}
    y={word.middle.y - 7}
    width={word.width + 4}
    height="15"
    rx={if role == :rumor { 7 } else { 0 }}
  />
}

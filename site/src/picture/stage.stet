// The whole picture. The scenery has an <svg> to itself, so that it isn't repainted at each frame.
import ../rules/crossing { Crossing }
import ../rules/line { Strand }
import ./clothesline { PeggedNote, Rope }
import ./scenery { Scenery }
import ./sweethearts { Sweethearts }

const view_box = "-60 -20 1320 740"

pub view Stage(attempt: Crossing) {
  <div class="stage">
    <svg viewBox={view_box} aria-hidden="true"><Scenery/></svg>
    <svg viewBox={view_box} role="img" aria-label="The courtyard">
      <Rope hauled={attempt.hauled}/>
      <Sweethearts hauled={attempt.hauled} is_caught={not attempt.glimpses.is_empty()}/>
      for strand in Strand.all { <PeggedNote attempt={attempt} strand={strand}/> }
    </svg>
  </div>
}

// The whole picture. The scenery has an <svg> to itself, so that it isn't repainted at each frame.
import ../rules/aim { Aim }
import ../rules/building { Floor }
import ../rules/crossing { Crossing }
import ../rules/line { Strand }
import ./clothesline { Paper, Rope, Writing }
import ./frame
import ./laundry { Washing }
import ./scenery { Scenery }
import ./sweethearts { Flutter, Sweethearts }
import ./whispers { Giveaways, Whispers }
import ./windows { Beam, Lamplight, Windows }

const view_box = "{frame.left} {frame.top} {frame.width} {frame.height}"

pub view Stage(attempt: Crossing, aim: Aim) {
  live is_caught = aim.is_spoiled_by(attempt)
  live neighbors = attempt.courtyard.neighbors
  live cloths = attempt.courtyard.sheets.map(sheet => sheet.cloth_at(attempt.phase))

  <div class="stage">
    <svg viewBox={view_box} aria-hidden="true"><Scenery/></svg>
    <svg viewBox={view_box} role="img" aria-label="The courtyard">
      <defs>
        for floor in Floor.all { <Lamplight floor={floor}/> }
      </defs>
      <Windows neighbors={@neighbors} phase={attempt.phase}/>
      <Rope hauled={attempt.hauled}/>
      <Sweethearts hauled={attempt.hauled} is_caught={@is_caught}/>
      for strand in Strand.all { <Paper attempt={attempt} strand={strand}/> }
      for neighbor in @neighbors key neighbor.who {
        <Beam neighbor={neighbor} cloths={@cloths} phase={attempt.phase}/>
      }
      <Giveaways attempt={attempt}/>
      for strand in Strand.all {
        <Writing attempt={attempt} strand={strand} aim={aim}/>
      }
      <Washing cloths={@cloths}/>
      <Whispers attempt={attempt}/>
      for strand in Strand.all if aim.is_met_on(strand, attempt) {
        <Flutter from={strand.peg(attempt.hauled)}/>
      }
    </svg>
  </div>
}

// The whole picture. The scenery has an <svg> to itself, so that it isn't repainted at each frame.
import ./scenery { Scenery }

const view_box = "-60 -20 1320 740"

pub view Stage() {
  <div class="stage">
    <svg viewBox={view_box} aria-hidden="true"><Scenery/></svg>
  </div>
}

// The neighbors' windows: their shutters, the dials that show their routines, and their gazes.
import ../rules/building { Floor }
import ../rules/courtyard { Neighbor }
import ../rules/routine { Phase, Routine }
import ../rules/sight { Cloth, Point }
import ./faces { Portrait }
import ./light

type Mood = shut | stirring | open

fn mood(routine: Routine, phase: Phase) -> Mood {
  if routine.is_open(phase) { return :open }
  if routine.is_stirring(phase) { :stirring } else { :shut }
}

pub view Windows(neighbors: [Neighbor], phase: Phase) {
  for floor in Floor.all {
    for x in building.columns {
      <g transform="translate({x} {floor.eye_y})">
        if neighbors.first_where(it => it.gaze.eye == Point { x, y: floor.eye_y })
            is some(neighbor) {
          <Home neighbor={neighbor} floor={floor} phase={phase}/>
        } else {
          <NobodyHome/>
        }
      </g>
    }
  }
}

view NobodyHome() {
  <rect
    x="-30"
    y="-38"
    width="60"
    height="80"
    rx="2"
    fill="#4b3352"
    stroke="#b98c88"
    stroke-width="4"
  />
  <path d="M-28-36h22q0 34-22 48M28-36H6q0 34 22 48" fill="#6d4c6c"/>
  <path d="M0-38v80M-30-8h60M-37 44h74" stroke="#b98c88" stroke-width="3"/>
  <path d="M-20 33h40" stroke="#4a7d5b" stroke-width="14" stroke-linecap="round"/>
  <path
    d="M-19 27h0M-6 24h0M7 28h0M19 25h0"
    stroke="#e8798c"
    stroke-width="7"
    stroke-linecap="round"
  />
  <path d="M-29 35h58l-3 12h-52z" fill="#8f4a3e"/>
}

view Home(neighbor: Neighbor, floor: Floor, phase: Phase) {
  who = neighbor.who

  <g class="home {who.name} {mood(neighbor.routine, phase).name}">
    <rect x="-36" y="-40" width="72" height="82" fill="#ffdf80" stroke="#ecd6b8" stroke-width="5"/>
    <Portrait who={who}/>
    <Shutter color={who.color}/>
    <g transform="scale(-1 1)"><Shutter color={who.color}/></g>
    <rect x="-44" y="41" width="88" height="7" rx="2" fill="#ecd6b8"/>
    <g transform="translate(0 {if floor == :upstairs { -63 } else { 69 }})">
      <rect
        class="nameplate"
        x="-58"
        y="-11"
        width="128"
        height="22"
        rx="11"
        fill="#2b1d35"
        opacity="0.75"
      />
      <text class="name" x="15">{who.title}</text>
      <Dial routine={neighbor.routine} phase={phase}/>
    </g>
  </g>
}

view Shutter(color: Literal) {
  <g transform="translate(-35 -39)">
    <g class="shutter">
      <rect width="35" height="80" fill={color} stroke="#2b1d35" stroke-width="1.5"/>
      <path
        d="M17.5 8v66"
        stroke="#2b1d35"
        stroke-width="23"
        stroke-dasharray="2.5 5"
        opacity="0.4"
      />
    </g>
  </g>
}

// The shutters are open for as long as the hand is in the bright slice.
view Dial(routine: Routine, phase: Phase) {
  <g class="dial">
    <circle r="17" fill="#4b3352" stroke="#ecd6b8" stroke-width="2"/>
    <circle
      class="slice"
      r="7.5"
      pathLength={routine.period}
      stroke-dasharray="{routine.open_for} {routine.period}"
    />
    <g class="hand" transform="rotate({routine.since_opening(phase) * 360 / routine.period})">
      <path d="M-4-4L19 0L-4 4z" fill="#e01e45" stroke="#fff"/>
    </g>
  </g>
}

// While the shutters are closed, a faint outline shows where the light will fall.
pub view Beam(neighbor: Neighbor, cloths: [Cloth], phase: Phase) {
  live gaze = neighbor.gaze_at(phase)
  live points = light.outline(@gaze, cloths).map(((x, y)) => "{x.to_fixed(1)},{y.to_fixed(1)}")

  <polygon
    class="beam {mood(neighbor.routine, phase).name}"
    class.upward={@gaze.far_y < @gaze.eye.y}
    points={@points.join(" ")}
  />
}

// Lamplight begins at the sill, so that it doesn't wash out a face.
pub view Lamplight(floor: Floor) {
  <linearGradient
    id={floor.name}
    gradientUnits="userSpaceOnUse"
    x2="0"
    y1={floor.eye_y}
    y2={floor.far_y}
  >
    <stop offset="0.06" stop-color="#ffe89a" stop-opacity="0"/>
    <stop offset="0.17" stop-color="#ffe89a"/>
    <stop offset="0.92" stop-color="#ffd04d" stop-opacity="0.85"/>
    <stop offset="1" stop-color="#ffd04d" stop-opacity="0"/>
  </linearGradient>
}

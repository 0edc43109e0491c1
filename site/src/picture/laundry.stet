// The other lines, and the washing that hangs from them.
import ../rules/sight { Cloth }

type Print = stripes | gingham | dots

pub view Washing(cloths: [Cloth]) {
  <defs>
    <pattern id="stripes" width="22" height="10" patternUnits="userSpaceOnUse">
      <path d="M8 0v10" stroke="#4f8fb8" stroke-width="7"/>
    </pattern>
    <pattern id="gingham" width="20" height="20" patternUnits="userSpaceOnUse">
      <rect width="10" height="20" fill="#d9506f" opacity="0.6"/>
      <rect width="20" height="10" fill="#d9506f" opacity="0.6"/>
    </pattern>
    <pattern id="dots" width="24" height="24" patternUnits="userSpaceOnUse">
      <path d="M6 6h0M18 18h0" stroke="#3f8f6b" stroke-width="7" stroke-linecap="round"/>
    </pattern>
  </defs>
  for y in Set.of(cloths.map(cloth => cloth.top)) {
    <path d="M70 {y}H1130" stroke="#e8cfae" stroke-width="1.2" opacity="0.6"/>
  }
  for i, cloth in cloths key i {
    <Linen cloth={cloth} print={Print.all[i % Print.all.size]}/>
  }
}

// It's thin enough for the player to make out a note behind it, though the neighbors can't.
view Linen(cloth: Cloth, print: Print) {
  (width, height) = (cloth.right - cloth.left, cloth.bottom - cloth.top)
  hem = "Q{width * 3 / 4} {height + 6} {width / 2} {height}T0 {height}"
  shape = "M0 0H{width}q-3 {height / 2} 0 {height}{hem}Q3 {height / 2} 0 0z"

  <g class="linen" transform="translate({cloth.left} {cloth.top})">
    <path d={shape} fill="#eef0fa" fill-opacity="0.7" stroke="#fff" stroke-width="1.5"/>
    <path class={print.name} d={shape} opacity="0.36"/>
    <path
      d="M10 2q12 {height / 3} 9 {height * 3 / 4}M{width - 10} 2q-12 {height / 3} -9 {height * 2 / 3}"
      fill="none"
      stroke="#5f3d61"
      stroke-width="3"
      stroke-linecap="round"
      opacity="0.13"
    />
    <path d="M10-5v12M{width - 10} -5v12" stroke="#d9a05b" stroke-width="5" stroke-linecap="round"/>
  </g>
}

// The parts of the courtyard that never change.
import ./frame

pub view Scenery() {
  <defs>
    <linearGradient id="sky" x2="0" y2="1">
      <stop offset="0" stop-color="#b06a9b"/>
      <stop offset="1" stop-color="#ffbe8a"/>
    </linearGradient>
    <linearGradient id="plaster" x2="0" y2="1">
      <stop offset="0" stop-color="#b9675f"/>
      <stop offset="0.45" stop-color="#8a4d63"/>
      <stop offset="1" stop-color="#5f3d61"/>
    </linearGradient>
    <pattern id="tiles" width="18" height="11" patternUnits="userSpaceOnUse">
      <rect width="18" height="11" fill="#a8433a"/>
      <path d="M0 3q9 13 18 0" fill="none" stroke="#772f35" stroke-width="1.5"/>
    </pattern>
    <pattern id="cobbles" width="36" height="20" patternUnits="userSpaceOnUse">
      <rect width="36" height="20" fill="#382a48"/>
      <path
        d="M6 5h24M-12 15h24M24 15h24"
        stroke="#4a395b"
        stroke-width="7"
        stroke-linecap="round"
      />
    </pattern>
  </defs>
  <Skyline/>
  <BackWall/>
  <House color="#3f6470"/>
  <g transform="translate(1200 0) scale(-1 1)"><House color="#a9743f"/></g>
  <rect x={frame.left} y="690" width={frame.width} height="30" fill="url(#cobbles)"/>
  for x in [128, 1072] { <LemonTree x={x}/> }
  <Cat/>
}

view Skyline() {
  <rect x={frame.left} y={frame.top} width={frame.width} height="80" fill="url(#sky)"/>
  <circle cx="380" cy="34" r="32" fill="#ffe9b8"/>
  <path
    d="M60 40V20l50-16 50 16v6h40V10h12v16h70v14zM470 40V26h50a28 28 0 0 1 26-28v-10h4v10a28 28 0 0 1 26 28h70V14l40-12 40 12v26zM840 40V0l18-16 18 16v24h90V12l46-12 46 12v10h80v18z"
    fill="#8d5682"
  />
  <path d="M852 18V8a6 6 0 0 1 12 0v10z" fill="#ffd9a0"/>
  <path
    d="M270 2q6-6 10 0q4-6 10 0M300-8q5-5 8 0q3-5 8 0M770 4q5-5 8 0q3-5 8 0"
    fill="none"
    stroke="#5f3d61"
    stroke-width="1.6"
  />
}

view BackWall() {
  <rect x="0" y="50" width="1200" height="640" fill="url(#plaster)"/>
  <rect x="0" y="33" width="1200" height="24" fill="url(#tiles)"/>
  <path d="M0 57h1200v7H0zM0 680h1200v10H0z" fill="#2b1d35" opacity="0.3"/>
  for i, (x, y) in [(150, 110), (1010, 170), (170, 540), (985, 520)] key i {
    <path
      transform="translate({x} {y})"
      d="M0 0h22M26 0h22M12 12h22M38 12h22M0 24h22"
      stroke="#2b1d35"
      stroke-width="8"
      opacity="0.13"
    />
  }
  <path d="M1108 60v630M1102 130h12M1102 560h12" stroke="#4b3352" stroke-width="6"/>
}

// This is the house on the left. The one on the right is its mirror image.
view House(color: Literal) {
  <rect x="70" y="40" width="14" height="650" fill="#2b1d35" opacity="0.25"/>
  <rect x="-60" y="20" width="130" height="670" fill={color}/>
  <path d="M-60-8H50l36 34H-60z" fill="url(#tiles)"/>
  <rect
    x="-22"
    y="84"
    width="52"
    height="74"
    rx="3"
    fill="#382a48"
    stroke="#e8cfae"
    stroke-width="4"
  />
  <path d="M4 84v74M-22 116h52" stroke="#e8cfae" stroke-width="3"/>
  <path d="M-38 440V272a42 42 0 0 1 84 0v168z" fill="#ffd991" stroke="#e8cfae" stroke-width="5"/>
  <path
    d="M-36 400V272a40 40 0 0 1 36-40q-6 70-36 100M44 400V272a40 40 0 0 0-36-40q6 70 36 100"
    fill="#f2a97e"
  />
  <path d="M-28 690V600a32 32 0 0 1 64 0v90z" fill="#4b2f3c" stroke="#c9ac94" stroke-width="5"/>
  <circle cx="22" cy="640" r="3" fill="#e7b65c"/>
  <path d="M62 690q-16-50 0-90t-4-80 4-70" fill="none" stroke="#2f5647" stroke-width="3"/>
  for leaf in 0..15 {
    <ellipse
      transform="translate({54 + leaf % 2 * 15} {462 + leaf * 15}) rotate({35 - leaf % 2 * 70})"
      rx="10"
      ry="5.5"
      fill={if leaf % 3 == 0 { "#6a9a68" } else { "#4a7d5b" }}
    />
  }
}

view LemonTree(x: Int) {
  <g transform="translate({x} 700)">
    <path d="M0-30v-40" stroke="#3a2433" stroke-width="5"/>
    <path d="M-19-32h38l-6 32h-26z" fill="#b85c42"/>
    <path d="M-18-58a18 18 0 0 1-6-34a24 24 0 0 1 48 0a18 18 0 0 1-6 34z" fill="#3f7056"/>
    <path
      d="M-18-74h2M6-98h2M14-72h2M-8-92h1"
      stroke="#f5cf55"
      stroke-width="8"
      stroke-linecap="round"
    />
  </g>
}

view Cat() {
  <g transform="translate(1000 36)" fill="#2b1d35">
    <path d="M-14 0q-3-18 6-25l-2-17 8 6h6l8-6-2 17q9 7 6 25z"/>
    <path
      d="M12-2q16 4 12 20t6 16"
      fill="none"
      stroke="#2b1d35"
      stroke-width="5"
      stroke-linecap="round"
    />
    <path d="M-4-30h2M4-30h2" stroke="#ffdf80" stroke-width="2.4"/>
  </g>
}

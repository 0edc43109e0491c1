// Portraits. Each is drawn with its eyes at the origin.
import ../rules/cast { Resident }

pub view Face(skin: Literal) {
  <ellipse cy="3" rx="17" ry="19" fill={skin}/>
  <path
    d="M-11 9h1M10 9h1"
    stroke="#e8686a"
    stroke-width="7"
    stroke-linecap="round"
    opacity="0.45"
  />
}

pub view Heart(color: Literal) { <path d="M0 9C-17-2-8-15 0-6C8-15 17-2 0 9" fill={color}/> }

pub view Portrait(who: Resident) {
  <path d="M-28 42q2-22 28-22t28 22z" fill={who.color}/>
  match who {
    :bruna => <Bruna/>
    :colonel => <Colonel/>
    :anselmo => <Anselmo/>
    :pia => <Pia/>
    :nino => <Nino/>
    :baker => <Baker/>
  }
}

view Snoop(skin: Literal) {
  <Face skin={skin}/>
  <g stroke-linecap="round">
    <path d="M-7 0h0M7 0h0" stroke="#fff" stroke-width="10"/>
    <path d="M-7 1h0M7 1h0M0 15v1" stroke="#2b1d35" stroke-width="4.5"/>
  </g>
}

view Bruna() {
  <circle cy="-5" r="22" fill="#8c8494"/>
  <Snoop skin="#efb995"/>
  <path
    d="M-22-10l4-8M-10-22l7-2M6-24l7 3M20-16l3 7"
    stroke="#f07fa5"
    stroke-width="9"
    stroke-linecap="round"
  />
  <path d="M-12-9l9 3M12-9l-9 3" stroke="#4b3352" stroke-width="2"/>
}

view Colonel() {
  <Snoop skin="#e5a583"/>
  <path d="M-17-9l-5-16q22-10 44 0l-5 16z" fill="#2f6f4f"/>
  <path d="M-19-9h38" stroke="#2b1d35" stroke-width="4"/>
  <path d="M0 8q-10 0-22 4q12 9 22 1q10 8 22-1q-12-4-22-4" fill="#fff"/>
  <circle cx="9" r="8" fill="#bfe6f5" stroke="#a86f1f" stroke-width="4"/>
  <circle cx="9" r="3.5" fill="#2b1d35"/>
}

view Anselmo() {
  <rect x="-5" y="21" width="10" height="7" fill="#fff"/>
  <Snoop skin="#b97c58"/>
  <path d="M-15-13a15 15 0 0 1 30 0q16 1 15 5h-60q-1-4 15-5" fill="#2b1d35"/>
}

view Pia() {
  <path d="M-24 28q-4-54 24-54t24 54z" fill="#2b1d35"/>
  <Snoop skin="#f3cdb0"/>
  <path d="M-17-3q2-16 17-15q15-1 17 15Q6-7 0-13Q-6-7-17-3" fill="#e6e0ea"/>
  for x in [-8, 8] {
    <circle cx={x} r="7" fill="none" stroke="#a86f1f" stroke-width="2"/>
  }
}

view Nino() {
  <path d="M-18 4h36" stroke="#dba076" stroke-width="10" stroke-linecap="round"/>
  <Snoop skin="#dba076"/>
  <path d="M-17-4l-4-16 9 3 2-11 8 8 6-10 4 11 10-5-1 20q-16-10-34 0" fill="#a8481c"/>
}

view Baker() {
  <Snoop skin="#96603f"/>
  <path
    d="M-16-9v-10a9 9 0 0 1 4-16a15 11 0 0 1 24 0a9 9 0 0 1 4 16v10z"
    fill="#fff"
    stroke="#c9ac94"
  />
  <path
    d="M-11 12q6 1 11-3q5 4 11 3"
    fill="none"
    stroke="#2b1d35"
    stroke-width="3"
    stroke-linecap="round"
  />
}

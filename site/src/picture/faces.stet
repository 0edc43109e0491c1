// Portraits. Each is drawn with its eyes at the origin.

pub view Face(skin: Literal) {
  <ellipse cy="3" rx="17" ry="19" fill={skin}/>
  <path
    d="M-11 9h1M10 9h1"
    stroke="#e8686a"
    stroke-width="7"
    stroke-linecap="round"
    opacity="0.45"
  />
}

pub view Heart(color: Literal) { <path d="M0 9C-17-2-8-15 0-6C8-15 17-2 0 9" fill={color}/> }

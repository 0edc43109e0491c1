.tally, p { display: flex; flex-wrap: wrap; gap: 0.25rem; align-items: center; justify-content: center }
.tally { flex-basis: 100%; gap: 0.3rem 0.8rem; font-size: 0.9rem; line-height: 1.3 }
p { margin: 0 }
.label { color: var(--dim) }

.word, .word > span { display: inline-flex; gap: 0.15rem; align-items: center }
.rumor.read { background: var(--leaf); color: #fff }
.secret { border-color: var(--dim) }
.secret.read { background: #d0103a }

.letters { width: min(38rem, 100vw - 1.5rem) }
.heading { display: flex; flex-wrap: wrap; gap: 0.3rem 0.7rem; align-items: center; justify-content: end }
h2, h3 { flex: 1; margin: 0 }
h2 { font-size: 1.5rem; font-style: italic }

.exchange { display: grid; gap: 0.6rem; padding-top: 0.9rem; border-top: 2px dashed #e0c9ae }

.letter, .gap { justify-self: start; max-width: 88%; margin: 0; padding: 0.5rem 0.9rem; rotate: -1deg }
.lower { justify-self: end; rotate: 1deg }
.letter { background: var(--paper); box-shadow: 0 2px 5px #0003; font-size: 1.1rem }
.gap { border: 1px dashed #bfa697 }
.thimbles { margin-bottom: 0.7rem }
.planted { display: grid; gap: 0.6rem }
.invitation { display: flex; align-items: center; justify-content: center; min-height: 2.25rem }
.afterword, .outcome { margin: 0; text-align: center; text-wrap: balance }

small { margin-inline-start: 0.6rem; white-space: nowrap }
small::before { content: "— " }

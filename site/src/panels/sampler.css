.sampler {
  margin: 0;
  padding: 0.7rem 1.1rem 1rem;
  border-radius: 6px;
  outline: 2px dashed var(--thread);
  outline-offset: -7px;
  background:
    repeating-linear-gradient(0deg, #0000 0 3px, #8a6a3a14 3px 4px),
    repeating-linear-gradient(90deg, #0000 0 3px, #8a6a3a14 3px 4px),
    #f3e5c6;
}

figcaption {
  margin: 0 0 0.4rem;
  color: var(--thread);
  font-size: 0.75rem;
  letter-spacing: 0.14em;
  text-align: center;
  text-transform: uppercase;
}

p { display: flex; flex-wrap: wrap; gap: 0.45rem 0.5rem; justify-content: center; margin: 0 }

.patch {
  position: relative;
  padding: 0.25rem 0.8rem;
  border-radius: 3px;
  outline: 1.5px dashed #fffa;
  outline-offset: -4px;
  color: #fff;
  font-size: 1.1rem;
  font-weight: bold;
  rotate: -2.5deg;
}

.blank { width: 4.5rem; min-height: calc(1lh + 0.5rem); outline-color: #8a6a3a; background: #fffaf0 }
.patch:nth-child(2n) { rotate: 2deg }
.patch:nth-child(3n) { rotate: -0.5deg }

/* A cross stitch joins each patch to the one before. */
.patch + .patch::before { content: "×" / ""; position: absolute; left: -0.57rem; color: var(--ink); scale: 1.7; font-weight: normal }

.tellers { margin: 0; padding: 0; list-style: none; font-size: 0.9rem }
.tellers li { margin: 0 }
q { font-style: italic }

@media (prefers-reduced-motion: no-preference) {
  .patch { animation: sew-on 250ms backwards }
}

@keyframes sew-on { from { opacity: 0; scale: 1.5 } }

.sampler {
  margin: 0;
  padding: 0.7rem 1.1rem 1rem;
  border-radius: 6px;
  outline: 2px dashed var(--thread);
  outline-offset: -7px;
  background:
    repeating-linear-gradient(0deg, #0000 0 3px, #8a6a3a14 3px 4px),
    repeating-linear-gradient(90deg, #0000 0 3px, #8a6a3a14 3px 4px),
    #f3e5c6;
}

figcaption {
  margin: 0 0 0.4rem;
  color: var(--thread);
  font-size: 0.75rem;
  letter-spacing: 0.14em;
  text-align: center;
  text-transform: uppercase;
}

p { margin: -0.225rem 0; text-align: center }

.patch {
  display: inline-block;
  margin: 0.225rem -0.1rem;
  vertical-align: middle;
  overflow: hidden;
  border-radius: 3px;
  outline: 1.5px dashed #fffa;
  outline-offset: -4px;
  color: #fff;
  font-size: 1.1rem;
  font-weight: bold;
  white-space: pre;
  rotate: -2.5deg;
}

/* A part begins with the space before its word, so this puts a change of color midway between words. */
.part { display: inline-block; padding: 0.25rem 0.18em 0.25rem 0; word-spacing: -0.07em }
.part:first-child { padding-left: 0.8rem }
.part:last-child { padding-right: 0.8rem }

.blank { width: 4.5rem; min-height: calc(1lh + 0.5rem); outline-color: #8a6a3a; background: #fffaf0 }
.patch:nth-child(2n of .patch) { rotate: 2deg }
.patch:nth-child(3n of .patch) { rotate: -0.5deg }

/* A cross stitch is painted on the space between two patches. The browser drops that space where a
   row breaks, so no stitch hangs loose at either end of a row. */
.cross-stitch {
  --strand: #0000 calc(50% - 1.1px), var(--ink) calc(50% - 0.4px) calc(50% + 0.4px), #0000 calc(50% + 1.1px);
  position: relative;
  z-index: 1;
  background: linear-gradient(45deg, var(--strand)), linear-gradient(-45deg, var(--strand));
  background-position: center;
  background-repeat: no-repeat;
  background-size: 0.7rem 0.7rem;
  word-spacing: 0.45rem;
}

.tellers { margin: 0; padding: 0; list-style: none; font-size: 0.9rem }
.tellers li { margin: 0 }
q { font-style: italic }

@media (prefers-reduced-motion: no-preference) {
  .patch, .cross-stitch { animation: sew-on 250ms backwards }
}

@keyframes sew-on { from { opacity: 0; scale: 1.5 } }

main {
  display: grid;
  grid-template-columns: minmax(0, 1fr);
  gap: 0.6rem;
  align-content: start;

  /* The picture is as large as it can be while the controls stay in the window. */
  --picture-width: calc((100dvh - 12rem) * 1320 / 740);
  max-width: max(var(--picture-width) + 2rem, 62rem);
  min-height: 100dvh;
  margin: 0 auto;
  padding: 0.6rem 1rem;
}

.hint { margin: 0; color: var(--lamp); font-style: italic; text-align: center }
.play { position: relative }
.picture { width: min(100%, var(--picture-width)); margin: 0 auto 0.8rem }

@media (max-width: 44rem) {
  .picture { width: auto; margin-inline: -1rem }
}

@media (max-height: 32rem) {
  main { gap: 0.2rem; padding-block: 0.2rem }
  .hint { font-size: 0.9rem }
}

/* A small upright phone has no room for the picture at full width. */
@media (max-height: 32rem) and (orientation: portrait) {
  .picture { width: min(100%, (100dvh - 7.6rem) * 1320 / 740); margin-inline: auto }
}

/* On a phone that's turned sideways, the controls are beside the picture and the cards hang below.
   The picture gets whatever height the masthead and the hint leave, however they wrap, up to the
   42vw that it has at full width. */
@media (max-height: 32rem) and (orientation: landscape) {
  main { grid-template-rows: auto auto minmax(0, 42vw); height: 100dvh }

  .play {
    display: grid;
    grid-template: 100% / repeat(2, minmax(0, 1fr)) clamp(9.5rem, 25%, 13rem);
    gap: 0.8rem 0.75rem;
  }

  .picture {
    grid-column: span 2;
    width: auto;
    max-width: 100%;
    height: 100%;
    aspect-ratio: 1320 / 740;
    margin: 0 auto;
  }
}

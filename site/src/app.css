main {
  display: grid;
  grid-template-columns: minmax(0, 1fr);
  gap: 0.6rem;
  align-content: start;

  /* The picture is as large as it can be while the controls stay in the window. */
  --picture-width: calc((100dvh - 12rem) * 1320 / 740);
  max-width: max(var(--picture-width) + 2rem, 62rem);
  min-height: 100dvh;
  margin: 0 auto;
  padding: 0.6rem 1rem;
}

.hint { margin: 0; color: var(--lamp); font-style: italic; text-align: center }
.play { position: relative }
.picture { width: min(100%, var(--picture-width)); margin: 0 auto 0.8rem }

@media (max-width: 44rem) {
  .picture { width: auto; margin-inline: -1rem }
}

/* On a phone that's turned sideways, the controls are beside the picture and the cards are below. */
@media (max-height: 32rem) {
  main { --picture-width: calc((100dvh - 4.6rem) * 1320 / 740); gap: 0.2rem; padding-top: 0.2rem }
  .hint { font-size: 0.9rem }
}

@media (max-height: 32rem) and (orientation: landscape) {
  .play { display: grid; grid-template-columns: 1fr 1fr clamp(9.5rem, 25%, 13rem); gap: 0 0.75rem }
  .picture { grid-column: span 2 }
}

/* A small one has a masthead of two rows, and no room for the picture at full width. */
@media (max-height: 32rem) and (max-width: 44rem) {
  .picture { width: min(100%, (100dvh - 7.6rem) * 1320 / 740); margin-inline: auto }
}

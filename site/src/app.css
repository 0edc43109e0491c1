/* The page's layout. --picture-shape is the picture's width over its height, which app.stet sets. */
main {
  display: grid;
  grid-template-columns: minmax(0, 1fr);
  gap: 0.6rem;
  align-content: start;

  /* The picture is as large as it can be while the controls stay in the window. */
  --picture-width: calc((100dvh - 12rem) * var(--picture-shape));
  max-width: max(var(--picture-width) + 2rem, 62rem);
  min-height: 100dvh;
  margin: 0 auto;
  padding: 0.6rem 1rem;
}

.hint { margin: 0; color: var(--lamp); font-style: italic; text-align: center }
.play { position: relative }
.picture { width: min(100%, var(--picture-width)); margin: 0 auto 0.8rem }

/* Small screens. A media query can't name its limits, so every rule that turns on these two is here,
   even if it's for a panel or the picture.
   - A narrow window, up to 44rem wide, has no room for the two cards beside the controls.
   - A short window, up to 32rem high, has no room for the controls under a picture of a fair size.
   An upright phone is narrow, a sideways phone is short, and a small one can be both. */

/* Narrow: the picture runs from edge to edge, and everything else is stacked. */
@media (max-width: 44rem) {
  .picture { width: auto; margin-inline: -1rem }
  main :global(header) { grid-template-columns: minmax(0, 1fr) auto }
  main :global(.picker) { order: 1; grid-column: 1 / -1; justify-content: space-between }
  main :global(.desk) { grid-template-columns: 1fr }
  main :global(.controls) { order: 1 }
  main :global(#haul) { height: 4.2rem }
  main :global(.verdict) { top: 0; padding: 1rem }
}

/* Short: what's above the picture gives up what height it can. */
@media (max-height: 32rem) {
  main { gap: 0.2rem; padding-block: 0.2rem }
  .hint { font-size: 0.9rem }
}

/* Narrow or short. */
@media (max-width: 44rem), (max-height: 32rem) {
  /* The neighbors' names are too small to read, so their dials take the room. */
  main :global(.name), main :global(.nameplate) { display: none }
  main :global(.dial) { transform: rotate(-90deg) scale(1.9) }

  /* The controls are stacked, so this goes last, away from the thumb that's hauling. */
  main :global(.rumor-switch) { order: 1 }
}

/* Short and upright: there's no room for the picture at full width. */
@media (max-height: 32rem) and (orientation: portrait) {
  .picture { width: min(100%, (100dvh - 7.6rem) * var(--picture-shape)); margin-inline: auto }
}

/* Short and sideways: the desk dissolves into one grid with the picture.

       picture | picture | controls
       card    | card    |

   The first row gets whatever height the masthead and the hint leave, however they wrap, up to the
   42vw that the picture has at three quarters of the width. The cards hang below the screen. */
@media (max-height: 32rem) and (orientation: landscape) {
  main { grid-template-rows: auto auto minmax(0, 42vw); height: 100dvh }

  .play {
    display: grid;
    grid-template: 100% / repeat(2, minmax(0, 1fr)) clamp(9.5rem, 25%, 13rem);
    gap: 0.8rem 0.75rem;
  }

  .picture {
    grid-column: span 2;
    width: auto;
    max-width: 100%;
    height: 100%;
    aspect-ratio: var(--picture-shape);
    margin: 0 auto;
  }

  main :global(.desk) { display: contents }
  main :global(.controls) { grid-area: 1 / 3; align-self: safe center }
  main :global(#haul) { height: 2.9rem; padding-inline: 0; font-size: 1rem }
  main :global(.clock) { flex-direction: column; align-items: center; margin-inline: 0 }

  /* This leaves a gap under the cards. */
  main :global(.desk)::after { content: ""; grid-row: 3; height: 1px }
}

/* app.css has the rules for narrow and short windows. */
.desk {
  display: grid;
  grid-template-columns: 1fr var(--controls-width, 15rem) 1fr;
  gap: 0.75rem 1.25rem;
  align-items: start;
}

/* Once there's a rumor, its button goes beside the rope's. */
.desk.has-switch { --controls-width: min(26rem, 50%) }

.controls { display: flex; flex-wrap: wrap; gap: 0.5rem 0.6rem; align-items: center; justify-content: center }
.rope { flex: 1 1 12rem }

#haul {
  width: 100%;
  height: 2.9rem;
  border-radius: 2rem;
  font-size: 1.15rem;
  cursor: inherit;
  box-shadow: 0 4px 0 #741c35;
}

#haul.held { translate: 0 3px; box-shadow: 0 1px 0 #741c35 }
kbd { border: 1px solid #fff7; background: none; box-shadow: none; color: inherit; font-size: 0.7rem }

.clock {
  display: flex;
  justify-content: space-between;
  flex-basis: 100%;
  margin: 0 0.75rem;
  font-size: 0.9rem;
  font-variant-numeric: tabular-nums lining-nums;
}

.bell { display: flex; gap: 0.3rem; align-items: center; color: var(--dim) }
.late .bell { text-decoration: line-through }

/* Some touch screens say that they can hover. */
@media (hover: none), (any-pointer: coarse) { kbd { display: none } }

.stage { grid-area: stage; display: grid; grid-template: minmax(0, 1fr) auto / minmax(0, 1fr) }
.window { position: relative; overflow: hidden }
.window :global(canvas) { position: absolute; inset: 0; width: 100%; height: 100% }
/* The window would cut off a ring that was drawn outside the canvas. */
.window :global(canvas:focus-visible) { outline: 3px solid #ffd23f; outline-offset: -3px }
.window :global(.pointing) { cursor: pointer }

/* If there's no room for the score beside the buttons, it goes below them. */
.overlay {
  position: absolute;
  inset: 0.75rem 0.75rem auto 1rem;
  display: flex;
  flex-wrap: wrap-reverse;
  align-items: start;
  gap: 0.125rem;
  pointer-events: none;
}

/* It keeps the room for its widest count, so that it stays put as the boosters land. */
.scoreboard {
  min-width: 8.5rem;
  color: white;
  text-shadow: 0 0 4px var(--night), 0 0 10px var(--night);
  font-variant-numeric: tabular-nums;
}
.scoreboard p { margin: 0 }
.scoreboard strong { font-size: 2.25rem; line-height: 1.1 }
.scoreboard.won .landed { color: var(--landed) }
.others { font-size: 0.8125rem; opacity: 0.8 }
.shots { margin: 0.125rem 0 0 auto; pointer-events: auto }

.transport { display: flex; align-items: center; gap: 0.375rem; padding: 0.5rem 0.75rem }
.transport input { flex: 1; min-width: 0 }
.transport .segmented { flex: none }
.clock { min-width: 3.25rem; text-align: end; white-space: nowrap; font-variant-numeric: tabular-nums }

/* A press can move the traces up to where the button was. It keeps to the column of their labels,
   so that the rest of a double click can't land on a strip and move the replay. */
.hand-over { display: grid; grid-template-columns: 4.5rem minmax(0, 1fr); align-items: center; gap: 0.625rem; margin-top: 0.625rem }
button { height: auto; padding: 0.25rem 0.125rem; font-size: 0.8125rem; line-height: 1.2; white-space: normal }

/* Its size doesn't depend on its words, so the traces stay still while they're dragged. */
p { display: flex; align-items: center; height: 3lh; margin: 0; font-size: 0.75rem; line-height: 1.3; font-variant-numeric: tabular-nums }
:disabled + p { color: var(--muted-foreground) }

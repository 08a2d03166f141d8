.hand-over { display: flex; flex-wrap: wrap; align-items: center; gap: 0.25rem 0.625rem; margin-top: 0.625rem }

/* Its size doesn't depend on its words, so the traces stay still while they're dragged. */
p { display: flex; flex: 1 1 13em; align-items: center; height: 3lh; margin: 0; font-size: 0.75rem; line-height: 1.3; font-variant-numeric: tabular-nums }
:disabled + p { color: var(--muted-foreground) }

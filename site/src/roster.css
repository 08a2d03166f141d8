.roster :global(table) { font-size: 0.8125rem }
.roster :global(:is(td, th)) { height: auto; padding: 0.1875rem 0.375rem; white-space: nowrap }
.roster, .roster :global(:is(table, thead, tr, td, th)) { background: transparent }
.roster :global(tbody tr:hover) { background: var(--panel) }
.roster :global(tr) { position: relative }

/* The button covers its whole row. */
.result::after { content: ""; position: absolute; inset: 0 }
.units { margin: 0.5rem 0 0; color: var(--muted-foreground); font-size: 0.75rem }

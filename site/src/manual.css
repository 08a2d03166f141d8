.manual { width: 54rem; max-width: calc(100vw - 1.5rem) }
header { display: flex; align-items: center; justify-content: space-between }
h2 { font-size: 1.25rem }

.pages { columns: 20rem; column-gap: 2rem }
section { padding-bottom: 1rem; break-inside: avoid }
.about-map :global(ul.key) { margin-bottom: 0.375rem }
section :global(dl) { row-gap: 0.125rem }
h3 { margin: 0 0 0.25rem; color: #ffd23f; font-size: 0.9375rem }
p { margin: 0 0 0.375rem; color: var(--muted-foreground) }
p::first-letter { text-transform: uppercase }
strong { color: var(--foreground) }

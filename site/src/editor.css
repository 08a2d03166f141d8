.editor { grid-area: editor; display: flex; flex-direction: column; min-height: 0 }
header { display: flex; align-items: center; min-height: 2.75rem; padding: 0.5rem 0.75rem 0 1rem }
h2 { flex: 1 }

.cards { min-height: 0; padding: 0.5rem 0.75rem 0.25rem 0.125rem; overflow-y: auto; outline: none }
.cards :global(ul) { gap: 0.625rem }
.cards :global(li) { gap: 0; padding: 0; border: none; background: none }
.note { margin: 0.625rem 0 0 0.875rem; color: var(--muted-foreground) }

footer { display: grid; gap: 0.625rem; padding: 0.625rem 0.75rem 0.75rem 1rem }
.new-cards { display: flex; gap: 0.375rem }
.new-cards button { flex: auto; padding-inline: 0.25rem }
.fly { height: 2.75rem; font-size: 1rem }

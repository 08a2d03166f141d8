header { display: flex; align-items: center; gap: 0 0.25rem; padding: 0 0.75rem 0 1rem; border-bottom: 1px solid var(--rule) }
h1 { flex: 0 1 21.25rem; margin: 0; font-size: 1.1875rem; line-height: 3rem; white-space: nowrap }
h1 span { color: #ffd23f }

.missions { flex: 1 0 auto; align-self: stretch; border: none; box-shadow: none }
small { font-size: 0.6875rem; font-variant-numeric: tabular-nums }

@media (width < 74rem) {
  header { flex-wrap: wrap }
  h1 { flex: 1; font-size: 1rem }
  .missions { flex-basis: 100%; order: 1; min-width: 0; overflow-x: auto }
}

@media (width < 27rem) {
  button :global(svg) { display: none }
}

.map {
  grid-area: map;
  display: flex;
  flex-direction: column;
  gap: 0.375rem;
  min-width: 0;
  padding: 0.5rem 0.75rem;
  border-top: 1px solid var(--rule);
  font-size: 0.8125rem;
  outline: none;
}

header, .choices, .choice { display: flex; align-items: center; gap: 0.375rem }
h2 { font-size: 0.9375rem; white-space: nowrap }
.choices { flex: 1; flex-wrap: wrap }
.choice { color: var(--muted-foreground) }
select { width: auto; height: 1.875rem; min-height: 0; padding-block: 0; font-size: inherit }
.summary { min-height: 1lh; margin: 0; line-height: 1.3 }

/* The sky keeps enough room to watch a flight, and the rows scroll if they have to. */
@media (width >= 74rem) {
  .map { max-height: max(100dvh - 21rem, 15rem) }
}

/* The summary keeps the room for its longest sentence, so that rows don't move under a finger. */
@media (width < 45rem) {
  .map { padding-inline: 0.375rem }
  header { flex-wrap: wrap; justify-content: space-between }
  .choices { flex-basis: 100%; order: 1 }
  .summary { min-height: 2lh }
}

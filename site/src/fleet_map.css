.map {
  grid-area: map;
  display: flex;
  flex-direction: column;
  gap: 0.375rem;
  min-width: 0;
  padding: 0.5rem 0.75rem;
  border-top: 1px solid var(--rule);
  font-size: 0.8125rem;
  outline: none;
}

header, .choices, .choice { display: flex; align-items: center; gap: 0.375rem }
h2 { font-size: 0.9375rem; white-space: nowrap }
.choices { flex: 1; flex-wrap: wrap }
.choice { color: var(--muted-foreground) }
select { width: auto; height: 1.875rem; min-height: 0; padding-block: 0; font-size: inherit }
.summary { margin: 0; line-height: 1.3 }

.phase {
  position: relative;
  display: grid;
  flex: 1;
  gap: 0.25rem;
  min-width: 0;
  padding: 0.375rem 0.375rem 0.5rem 0.625rem;
  border: 1px solid var(--rule);
  border-inline-start: 3px solid var(--tint);
  border-radius: 0.5rem;
  background: var(--panel);
  font-size: 0.8125rem;
  transition: border-color 0.2s, background-color 0.2s;
}
.phase.active { border-color: var(--tint); background: color-mix(in srgb, var(--tint) 10%, var(--panel)) }
.phase.blamed { border-color: var(--lost) }
.blamed .threshold { border-color: var(--lost) }

h3 { margin: 0; color: var(--tint); font-size: 0.9375rem; white-space: nowrap }
.line { display: flex; align-items: center; gap: 0.375rem; min-width: 0 }
.grow { flex: 1; width: 0; min-width: 0 }
select, input { height: 1.875rem; min-height: 0; padding-block: 0; font-size: inherit }
select { padding-inline: 0.4rem 1.25rem; background-position: right 0.7em center, right 0.4em center; background-size: 0.3em 0.3em }
input[type="range"] { height: 1.375rem }
.explore { justify-self: start; height: 1.5rem; min-height: 0; margin: 0 0 -0.25rem -0.25rem; padding: 0 0.375rem; color: var(--tint); font-size: 0.75rem }
.explore[aria-expanded="true"] { background: var(--tint); color: var(--night) }
.comparison { width: 2.625rem }
.threshold { width: 4.125rem; padding-inline: 0.4rem 0.125rem }
.unit { width: 1.5rem }
.amount { width: 3rem; padding-inline-end: 0.25rem; text-align: end; white-space: nowrap }

.flying, .mistimed {
  position: absolute;
  inset: -0.5rem 2.25rem auto auto;
  padding: 0 0.4rem;
  border-radius: 1rem;
  background: var(--tint);
  color: var(--night);
  font-size: 0.6875rem;
  font-weight: 600;
  line-height: 0.9375rem;
}
.mistimed { background: var(--lost) }

.ending { display: flex; align-items: center; gap: 0.5rem; width: fit-content; margin-top: 0.75rem; font-size: 0.8125rem }

.traces {
  display: grid;
  grid-template-columns: 4.5rem minmax(0, 1fr) 3.125rem;
  gap: 0.375rem 0.25rem;
  align-items: center;
  margin-top: 0.5rem;
}
.label, .axis { margin: 0; color: var(--muted-foreground); font-size: 0.6875rem; line-height: 1.3 }
.label { grid-column: 1; white-space: nowrap }
.label strong { display: block; color: var(--foreground); font-size: 0.8125rem; font-variant-numeric: tabular-nums }
.axis { display: flex; justify-content: space-between }
.scale {
  display: grid;
  align-content: space-between;
  align-self: stretch;
  margin: 0;
  color: var(--muted-foreground);
  font-size: 0.625rem;
  line-height: 1.1;
  white-space: nowrap;
}

.bands { display: flex; color: var(--night); font-size: 0.6875rem; font-weight: 700; text-align: center }
.bands span { container-type: inline-size; height: 1lh; border-radius: 3px }

/* A band that's too narrow for its label has none. */
@container (width < 1.2ch) { .bands b { display: none } }
@container (width < 4.5ch) { .bands .word { display: none } }

svg { width: 100%; border-radius: 3px; background: var(--panel); cursor: ew-resize; touch-action: pan-y; user-select: none }
polyline { fill: none; stroke-width: 1.6; stroke-linejoin: round }
circle { fill: white }
.boundary { stroke: #323e5e }
.limit { stroke: var(--landed); stroke-width: 0.8 }
text { fill: var(--landed); font-size: 10px; stroke: var(--panel); stroke-width: 3; paint-order: stroke }
.cursor { stroke: white; opacity: 0.6 }
.mistiming { fill: var(--lost); opacity: 0.35 }
.rerun { stroke: white; stroke-width: 1; stroke-dasharray: 3 2.5; opacity: 0.7 }
.legend { margin: 0.5rem 0 0; color: var(--muted-foreground); font-size: 0.75rem }

.fates { container-type: inline-size; min-height: 0; margin: 0; padding: 0; font-variant-numeric: tabular-nums }
.fates :global(table) { width: 100%; table-layout: fixed; font-size: 0.75rem }
.fates :global(:is(td, th)) { height: auto; min-width: 0; padding: 0; border: none; text-align: center; white-space: nowrap }
.fates, .fates :global(:is(table, thead, tr, td, th)) { background: var(--night) }
.fates :global(tr:has([aria-current="true"])) { outline: 1px solid white; outline-offset: -1px }
.fates :global(th) { color: var(--muted-foreground); font-size: 0.6875rem; font-weight: 400; line-height: 1.25rem }
.fates :global(th:first-child) { width: 6.25rem }
.fates :global(th:last-child) { width: 4.75rem }

button { display: block; width: 100%; height: 1.125rem; min-height: 0; scroll-margin-top: 1.5rem; transition: none }
button:focus-visible { position: relative; z-index: 1; outline: 2px solid #ffd23f; outline-offset: -1px; box-shadow: inset 0 0 0 2px var(--night) }
button:hover { filter: brightness(1.3) }
.fates :global(tbody tr:hover) { outline: 1px solid var(--input); outline-offset: -1px }
.value, .score { padding-inline: 0.375rem; text-align: end }
.value[aria-current="true"] { color: white; font-weight: 700 }
.value[aria-current="true"]::before { content: "▸ " / "" }
.best { color: #ffd23f; font-weight: 700 }
.best::before { content: "★ " / "" }

.fate {
  display: block;
  height: 1.125rem;
  border: 1px solid var(--night);
  border-radius: 3px;
  background: color-mix(in srgb, currentcolor 18%, var(--night));
  color: var(--rule);
  line-height: 1rem;
  text-align: center;
}
[data-fate="landed"] { background: var(--landed); color: var(--night) }
[data-fate="splashed"] { color: #6fb4ff }
[data-fate="off_the_mark"] { color: #c9a8ff }
[data-fate="too_fast"] { color: var(--lost) }
[data-fate="skidded"] { color: #ffa63d }
[data-fate="tipped"] { color: #f0e68c }

.key { display: flex; flex-wrap: wrap; gap: 0.125rem 0.625rem; margin: 0; padding: 0; color: var(--muted-foreground); font-size: 0.6875rem }
.key li { display: flex; align-items: center; gap: 0.1875rem; margin: 0 }
.key .fate { width: 1.125rem }

/* All twenty columns fit a phone, and the rows are taller, for a finger. */
@container (width < 30rem) {
  .fates :global(th) { font-size: 0.5rem; letter-spacing: -0.04em }
  .fates :global(th:first-child) { width: 3.625rem; font-size: 0.625rem; white-space: normal; line-height: 1 }
  .fates :global(th:last-child) { width: 3.5rem; font-size: 0.625rem }
  button { font-size: 0.625rem }
  .value, .score { padding-inline: 0 0.125rem; line-height: 1; white-space: normal }
  .fate { border-inline-width: 0.5px }
}

@media (width < 45rem), (pointer: coarse) {
  .fates button { height: 1.5rem }
}

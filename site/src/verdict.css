.verdict {
  margin-top: 0.625rem;
  padding: 0.625rem 0.75rem;
  border: 1px solid color-mix(in srgb, var(--lost) 55%, transparent);
  border-radius: 0.5rem;
  font-size: 0.8125rem;
}
.verdict.clean { border-color: color-mix(in srgb, var(--landed) 55%, transparent) }
h3 { margin: 0; font-size: 0.9375rem }
p { margin: 0.25rem 0 0; line-height: 1.4 }
.advice { color: var(--muted-foreground) }
button { margin-top: 0.5rem }

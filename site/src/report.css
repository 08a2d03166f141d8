header { display: flex; align-items: center; gap: 0.125rem; margin-inline: -0.375rem }
h2 { flex: 1 }
.conditions { margin: 0.125rem 0 0.625rem; color: var(--muted-foreground); font-size: 0.8125rem }

.limits { display: flex; gap: 0.25rem; margin: 0 }
.limits div { flex: auto; padding: 0.375rem; border-radius: 0.375rem; background: var(--panel) }
.limits dt, .limits dd { margin: 0; color: var(--muted-foreground); font-size: 0.6875rem; white-space: nowrap }
.limits .reading { color: var(--landed); font-size: 0.875rem; font-weight: 600 }
.limits .broken { background: color-mix(in srgb, var(--lost) 15%, var(--panel)) }
.limits .broken dd { color: var(--lost) }

h2 { line-height: 1.75rem }
p { margin: 0.25rem 0 0; line-height: 1.4 }
.record { display: flex; align-items: center; gap: 0.625rem }
.record button { flex: none }
.facts { flex: 1; color: var(--muted-foreground); font-size: 0.8125rem }

.next {
  display: flex;
  align-items: center;
  gap: 0.625rem;
  margin: 0.625rem 0 0.25rem;
  padding: 0.5rem 0.75rem;
  border-radius: 0.5rem;
  background: var(--panel);
  font-size: 0.8125rem;
}
.next p { flex: 1; margin: 0 }

.notes { display: grid; grid-template-columns: minmax(0, 1fr); gap: 0.6rem }

.verdict { display: flex; align-items: center; gap: 0.4rem; color: var(--primary-text); font-weight: 500 }
.verdict.troubled { color: var(--clash) }

.note {
  --edge: var(--warning);
  display: flex;
  flex-wrap: wrap;
  align-items: center;
  gap: 0.35rem 1rem;
  padding: 0.75rem 1rem;
  border: 1px solid color-mix(in srgb, var(--edge) 40%, transparent);
  border-radius: var(--radius);
  background: color-mix(in srgb, var(--edge) 5%, var(--paper));
}
.note-impossible, .note-off_the_sum { --edge: var(--clash) }
.note-answered { --edge: var(--primary-text) }

.note header { display: flex; align-items: baseline; gap: 0.6rem; width: 100% }
.note h3 { flex: none; color: var(--edge); font-size: 0.875rem }
.note-body { flex: 1 1 16rem; min-width: 0; overflow-wrap: anywhere }

.quote { display: block; flex: 0 1 auto; min-width: 0; overflow: hidden; color: var(--muted-foreground); text-overflow: ellipsis; white-space: nowrap }
.quote:hover { text-decoration: underline }

.proposal { margin-bottom: 0.25rem; font: 1.1rem/1.4 var(--font-serif) }
.proposal ~ .reason, .passed-over { color: var(--muted-foreground); font-size: 0.8125rem }

.asking {
  display: grid;
  grid-template-columns: minmax(0, 1fr);
  gap: 1rem;
  padding: 1rem 1.1rem;
  border: 1px solid var(--border);
  border-radius: var(--radius);
  background: var(--paper);
}

.question { display: flex; flex-wrap: wrap; align-items: center; gap: 0.5rem; font: 1.1rem var(--font-serif) }

select {
  flex: 1 1 11rem;
  width: 11rem;
  border-color: var(--tint);
  background-color: color-mix(in srgb, var(--tint) 12%, var(--paper));
  font: 0.875rem var(--font-sans);
  text-overflow: ellipsis;
}

.answer { display: flex; flex-wrap: wrap; align-items: center; gap: 1rem 0.75rem }
.answer > * { flex: 1 1 8.5rem }

figure { display: grid; justify-items: center; gap: 0.4rem; text-align: center }
svg { width: 100%; max-width: 14rem }
circle { fill: var(--tint); fill-opacity: 0.3; stroke: var(--tint); stroke-width: 1.5 }
text { fill: var(--foreground); font-size: 12px; font-weight: 600; text-anchor: middle }

figcaption, small, .working, .refusal { color: var(--muted-foreground) }
figcaption { font-size: 0.8125rem }
figcaption b { color: var(--foreground) }
.answer > .working { flex-grow: 4 }

.result { display: grid; justify-items: center; gap: 0.15rem }
.range { font: 700 2.1rem/1.1 var(--font-serif); white-space: nowrap }
.result button { margin-top: 0.6rem }

@media (prefers-reduced-motion: no-preference) {
  circle { transition: cx 0.3s, r 0.3s }
}

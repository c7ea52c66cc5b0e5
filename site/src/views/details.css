.details {
  padding: 0.7rem 1rem;
  border-radius: var(--radius);
  background: color-mix(in srgb, var(--tint) 12%, var(--desk));
}

h3 { margin-bottom: 0.3rem; font-size: 0.95rem }
h3::first-letter { text-transform: uppercase }

dl { display: grid; grid-template-columns: 6rem minmax(0, 1fr); align-items: baseline; gap: 0.15rem 0.75rem }
dt { margin: 0; color: var(--muted-foreground); font-weight: 400 }

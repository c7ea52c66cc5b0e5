.overview { display: grid; gap: 0.15rem; color: var(--muted-foreground); overflow-wrap: anywhere }
b { color: var(--foreground); font-weight: 600 }
.withholding, .withholding b { color: var(--clash) }

.by-site { display: grid; grid-template-columns: minmax(0, 1fr); gap: 0.4rem }
header { display: flex; align-items: center; justify-content: space-between }
h3 { font-size: 0.95rem }
small { color: var(--muted-foreground); font-weight: 400; white-space: nowrap }
.by-site :global(td:last-child) { font-weight: 600 }
.by-site > :global(.pin-first) { margin-inline: 0; border: 1px solid var(--border); border-radius: var(--radius); background: var(--paper) }
.name { white-space: normal }
.by-site :global(td:first-child) { min-width: 11rem }

/* On a phone's card, this drops the label of a site with no date. In the table, the cell keeps its place. */
.by-site :global(td:has(.blank)) { height: 0; min-height: 0; margin-top: calc(-1 * var(--spacing)); padding-block: 0; overflow: hidden }

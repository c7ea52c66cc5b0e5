.structure {
  container-type: inline-size;
  padding: 0.5rem;
  border: 1px solid var(--border);
  border-radius: var(--radius);
  background: var(--paper);
}

.structure :global([role=treeitem]) { height: auto }

.group {
  display: grid;
  flex: 1;
  grid-template-columns: minmax(0, 1fr) auto 42cqw;
  align-items: center;
  gap: 0.75rem;
  min-width: 0;
  padding-block: 0.3rem;
}

/* A rule sets off each breakdown, since its rows mustn't be added to those above. */
.overlapping { position: relative }
.overlapping::before { content: ""; position: absolute; inset: 0 0 auto; border-top: 1px dashed var(--input); opacity: 0.6 }

.group-label { display: flex; flex-wrap: wrap; align-items: center; gap: 0 0.5rem }
.group-name { overflow-wrap: anywhere; white-space: normal }
.group-count { font-weight: 600; font-variant-numeric: tabular-nums; white-space: nowrap }

.current .group-name { text-decoration: underline var(--tint) 2px; text-underline-offset: 0.25em }
.group-total { font-size: 1.05rem; font-weight: 700 }
.group-total .group-name { text-transform: capitalize }
.group-remainder :is(.group-name, .group-count) { color: var(--muted-foreground); font-style: italic; font-weight: 400 }

.tag {
  display: inline-flex;
  align-items: center;
  gap: 0.25rem;
  color: var(--muted-foreground);
  font-size: 0.7rem;
  font-weight: 500;
}
.tag.overlap, .tag.clash { padding: 0 0.45rem; border-radius: 1rem }
.tag.overlap { background: color-mix(in srgb, var(--tint) 16%, transparent); color: var(--foreground) }
.tag.clash { background: color-mix(in srgb, var(--clash) 12%, transparent); color: var(--clash) }
.disputed .group-count { color: var(--clash) }

.bar { position: relative; height: 1.1rem; print-color-adjust: exact }
.bar > * { position: absolute; inset-block: 0; box-sizing: border-box; min-width: 2px; border-radius: 3px }
.frame { background: color-mix(in srgb, var(--tint) 11%, transparent) }
.certain { background: var(--tint) }
.possible { background: linear-gradient(to right, color-mix(in srgb, var(--tint) 50%, transparent), color-mix(in srgb, var(--tint) 12%, transparent)) }
.excess { background: repeating-linear-gradient(135deg, var(--clash) 0 4px, var(--paper) 4px 6px); outline: 2px solid var(--clash) }

.group-remainder .certain {
  border: 1px solid var(--tint);
  background: repeating-linear-gradient(135deg, color-mix(in srgb, var(--tint) 40%, transparent) 0 1.5px, transparent 1.5px 6px);
}

@container (max-width: 30rem) {
  .group { grid-template-columns: minmax(0, 1fr) auto 28cqw; gap: 0.5rem }
}

@media (prefers-reduced-motion: no-preference) {
  .bar > * { transition: left 0.25s, width 0.25s }
}

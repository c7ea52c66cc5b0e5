.guide { width: min(32rem, 100vw) }

header { display: flex; align-items: center; justify-content: space-between }

dl { display: block }
dt { margin-top: 0.7rem; color: var(--primary-text); font-size: 0.75rem; font-weight: 600 }
dd { font: 1.05rem/1.4 var(--font-serif) }

h3 { margin-top: 1rem }
ul { display: grid; gap: 0.35rem; margin: 0.5rem 0; padding-inline-start: 1.1rem }

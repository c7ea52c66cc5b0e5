@import "stet/look";

@palette { color: #17695f; gray: warm }

:root {
  --radius: 0.6rem;
  --font-serif: "Iowan Old Style", Charter, "Bitstream Charter", Georgia, "Noto Serif", serif;
  --desk: light-dark(#f4f1ea, #171614);
  --paper: light-dark(#fffefb, #211f1c);
  --clash: light-dark(#bd2c1e, #ff8d7e);
}

/* A group has the same color in the text, in the tree and in the diagrams. */
.tint-0 { --tint: light-dark(#57534b, #aaa498) }
.tint-1 { --tint: light-dark(#1b8a7c, #45b9aa) }
.tint-2 { --tint: light-dark(#d68a12, #e5a640) }
.tint-3 { --tint: light-dark(#8a5cc2, #b08fe0) }
.tint-4 { --tint: light-dark(#3574c4, #6ea5ea) }
.tint-5 { --tint: light-dark(#77922a, #a3bf54) }

html, body { background: var(--desk) }
:where(.page) :where(h1, h2, h3, p, dl, dd, figure) { margin: 0 }

.page { max-width: 88rem; margin-inline: auto; padding: 0 clamp(0.75rem, 2.5vw, 2rem) 3rem }

.masthead { display: flex; flex-wrap: wrap; align-items: center; gap: 0.25rem 1rem; padding-block: 1rem }
.masthead h1 { display: flex; align-items: center; gap: 0.5rem; font: 700 1.5rem var(--font-serif) }
.masthead h1 svg { color: var(--primary-text) }
.masthead > button { margin-inline-start: auto }
.masthead > p { color: var(--muted-foreground) }

main { display: grid; grid-template-columns: minmax(0, 1fr) minmax(0, 1.1fr); align-items: start; gap: 2rem }
.column { display: grid; grid-template-columns: minmax(0, 1fr); gap: 0.75rem }

.column > header { display: flex; align-items: center; justify-content: space-between; min-height: 2rem; margin-bottom: -0.4rem }
.toolbar { display: flex; align-items: center; gap: 0.15rem }
[role=tabpanel].column { margin: 0; padding: 0 }
[role=tablist]:has(.tab-date) { flex-wrap: wrap; row-gap: 0 }
.tab-date { margin-inline-start: 0.15rem; color: var(--muted-foreground); font-size: 0.75rem; font-weight: 400 }
.hint { color: var(--muted-foreground); font-size: 0.8125rem }

main h2 {
  color: var(--muted-foreground);
  font-size: 0.75rem;
  font-weight: 600;
  letter-spacing: 0.07em;
  text-transform: uppercase;
}

@media (min-width: 56.01rem) {
  .writing { position: sticky; top: 1rem }
}

@media (max-width: 56rem) {
  main { grid-template-columns: minmax(0, 1fr); gap: 1rem }
  .masthead > p { order: 1; width: 100% }
}

@media print {
  .toolbar, .hint, .masthead > button { display: none }
}

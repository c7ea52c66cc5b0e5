.paper {
  border: 1px solid var(--border);
  border-radius: var(--radius);
  background: var(--paper);
  box-shadow: 0 1px 2px #0000000d, 0 8px 24px -12px #00000026;
}
.paper:focus-within { border-color: var(--ring); outline: 1px solid var(--ring) }

.sheet { position: relative }

/* The two layers have to wrap their lines alike, so whatever affects that is set on both. */
.highlights, textarea {
  box-sizing: border-box;
  margin: 0;
  padding: clamp(1rem, 2.2vw, 1.75rem);
  border: 0;
  font: 1.1875rem/2.125rem var(--font-serif);
  font-kerning: none;
  font-variant-ligatures: none;
  letter-spacing: normal;
  overflow-wrap: break-word;
  text-wrap: wrap;
  white-space: pre-wrap;
}

.highlights { color: transparent }

textarea {
  position: absolute;
  inset: 0;
  width: 100%;
  height: 100%;
  max-height: none;
  overflow: hidden;
  outline: none;
  background: none;
  box-shadow: none;
  resize: none;
}

mark { padding: 0.1em 0; border-radius: 3px; background: none; color: transparent }

.mark-count, .mark-size {
  background: color-mix(in srgb, var(--tint) 14%, transparent);
  box-shadow: inset 0 -2px var(--tint);
}
.mark-count.chosen { background: color-mix(in srgb, var(--tint) 36%, transparent) }
.mark-size { box-shadow: none }
.mark-heading { box-shadow: 0 2px var(--foreground); border-radius: 0 }
.mark-answer { background: color-mix(in srgb, var(--primary-text) 9%, transparent) }
.mark-question { outline: 1px dashed var(--primary-text); outline-offset: 2px }
.mark-passed_over { text-decoration: underline dotted var(--muted-foreground) 2px; text-underline-offset: 0.25em }

.mark-clash { --alarm: var(--clash) }
.mark-warning { --alarm: var(--warning-mark) }
.mark-clash, .mark-warning {
  background: color-mix(in srgb, var(--alarm) 14%, transparent);
  text-decoration: underline wavy var(--alarm) 1.5px;
  text-underline-offset: 0.25em;
}

@media screen {
  .paper { max-height: 62dvh; overflow-y: auto; scroll-padding-block: 2rem }
  .highlights { min-height: min(24rem, 42dvh) }
}

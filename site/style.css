@import "stet/look";

@palette { color: #c2410c; gray: warm; buttons: ink }

:root {
  --font-heading: "Iowan Old Style", Charter, Georgia, "Liberation Serif", serif;
  --radius: 8px;
  --paper: light-dark(#f7f3ec, #171513);
  --bar-height: 3.5rem;

  /* A field has room for its widest figure. Text is larger on a touch screen, so these follow it. */
  --headcount-width: max(5.5rem, 7ch + 1.6em);
  --frequency-width: max(5.5rem, 5ch + 3.3em);
  --questions-width: calc(3ch + 7.75em);
  --rate-width: max(9rem, 7ch + 3em);
  --budget-width: max(11rem, 14ch + 3em);
  --icon-button-width: 2.75em;

  scroll-padding-top: calc(var(--bar-height) + 1rem);
}

html, body { background: var(--paper) }

/* Each group has a color, which marks it wherever it appears. */
.tone-general { --tone: light-dark(#7d8594, #9aa3b2) }
.tone-0 { --tone: light-dark(#2f6fd0, #6ea3f5) }
.tone-1 { --tone: light-dark(#0e8f7e, #3cc4b0) }
.tone-2 { --tone: light-dark(#dc4d14, #ff8552) }
.tone-3 { --tone: light-dark(#8a4fc9, #ba8cf0) }
.tone-4 { --tone: light-dark(#b07d00, #e8b93a) }
.tone-5 { --tone: light-dark(#cf3a82, #f579b3) }
.tone-6 { --tone: light-dark(#558c1b, #92cc52) }
.tone-7 { --tone: light-dark(#0b8fbd, #55c8f0) }
.tone-8 { --tone: light-dark(#8d5a35, #cf9d76) }
.tone-9 { --tone: light-dark(#3c3fa5, #9598ff) }
.tone-10 { --tone: light-dark(#a81f32, #f56b7b) }
.tone-11 { --tone: light-dark(#2b603c, #7fc796) }

.swatch {
  display: inline-block;
  flex: none;
  width: 0.65rem;
  height: 0.65rem;
  margin-inline-end: 0.45rem;
  border-radius: 50%;
  background: var(--tone);
  print-color-adjust: exact;
}

.panel {
  display: grid;
  grid-template-columns: minmax(0, 1fr);
  gap: 1rem;
  padding: clamp(1rem, 2.5vw, 1.5rem);
  border: 1px solid var(--border);
  border-radius: 14px;
  background: var(--card);
  overflow-wrap: break-word;
}

.panel :is(h2, h3, p) { margin: 0 }
.panel h2 { font: 600 1.55rem/1.2 var(--font-heading); letter-spacing: -0.01em }
.panel hgroup p { margin-top: 0.2rem; color: var(--muted-foreground) }

.eyebrow {
  color: var(--muted-foreground);
  font: 600 0.72rem/1.4 var(--font-sans);
  letter-spacing: 0.07em;
  text-transform: uppercase;
}

/* A data table that reads as lines on the paper, with no box round it. */
.ledger { border: 0; border-radius: 0; background: none; box-shadow: none }
.ledger :is(th, td) { height: auto; padding: 0.36rem 0.35rem; background: none; font-size: 0.84rem }
.ledger :is(th, td):first-child { min-width: 5rem; padding-inline-start: 0; overflow-wrap: anywhere }
.ledger :is(th, td):last-child { padding-inline-end: 0 }

/* A name reads as a heading, with a dotted line to show that it can be edited. */
.title-field {
  flex: 1;
  width: 100%;
  min-width: 0;
  padding-inline: 0.5rem;
  font-weight: 600;
  text-overflow: ellipsis;
}

.title-field:not(:hover, :focus) {
  border-color: transparent;
  background: none;
  box-shadow: none;
  text-decoration: underline dotted var(--input) 1px;
  text-underline-offset: 0.3em;
}

.callout {
  display: grid;
  justify-items: start;
  gap: 0.35rem;
  padding: 0.85rem 1rem 1rem;
  border: 1px solid color-mix(in oklab, var(--tone) 30%, var(--card));
  border-radius: 10px;
  background: color-mix(in oklab, var(--tone) 9%, var(--card));
  overflow-wrap: anywhere;
}

.callout h3 { font: 600 1.3rem/1.2 var(--font-heading) }
.callout > :is(button, .row) { margin-top: 0.3rem }
.callout.obstacle { --tone: var(--destructive) }

@media print {
  :root { --paper: white }

  /* A panel that doesn't fit moves to the next sheet, unless it's at the very top of one. Any space
     above it could then be all that's left on a sheet. So the space is inside the panel, around a
     frame that's drawn by its outline, and a panel that's split has it on each of its sheets. */
  main .panel {
    padding: 1.75rem;
    border: 0;
    border-radius: calc(14px + 0.625rem);
    outline: 1px solid var(--border);
    outline-offset: -0.625rem;
    break-inside: avoid;
    box-decoration-break: clone;
  }

  .panel :is(li, .callout) { break-inside: avoid }
  .screen-only, .panel button.icon, .audience [aria-pressed="false"] { display: none !important }
}

.groups { display: grid; grid-template-columns: minmax(0, 1fr); gap: 0.5rem; container-type: inline-size }
ul { display: grid; gap: 0.7rem; margin: 0 0 0.5rem; padding: 0; list-style: none; outline: none }
small { display: block; line-height: 1.25 }

.fields {
  display: grid;
  grid-template-columns: minmax(0, 1fr) var(--headcount-width) var(--frequency-width) 9rem var(--icon-button-width);
  align-items: center;
  gap: 0.35rem 0.6rem;
}

.headings span + span { text-align: end; white-space: nowrap }
.name { display: flex; align-items: center; gap: 0.25rem }
.name .swatch { margin: 0 }
.name .badge { flex: none }
.whole, .name :global(.printed-name) { padding-inline-start: calc(0.5rem + 1px); line-height: 1.3 }
.need { grid-column: 4; text-align: end; line-height: 1.3; font-variant-numeric: tabular-nums }

.track { height: 6px; margin-top: 0.4rem; border-radius: 3px; background: var(--secondary) }

.bar {
  height: 100%;
  min-width: 3px;
  border-radius: inherit;
  background: var(--tone);
  print-color-adjust: exact;
}

.bar.endless {
  background: repeating-linear-gradient(90deg, var(--destructive) 0 8px, transparent 8px 14px);
  mask-image: linear-gradient(90deg, black 60%, transparent);
}

@media (prefers-reduced-motion: no-preference) {
  .bar { transition: width 250ms ease-out }
}

@container (width < 39em) {
  .fields { grid-template-columns: var(--headcount-width) var(--frequency-width) minmax(0, 1fr) var(--icon-button-width) }
  .name { grid-column: 1 / 4 }
  .name:has(.whole) { grid-column: 1 / -1 }
  .fields button { grid-area: 1 / 4 }
  .fields :global(.field) { grid-row: 2 }
  .need { grid-column: 3 / -1 }
  .headings span:first-child { display: none }
  .headings span:last-child { grid-column: 3 / -1; white-space: normal }
  .headings span { font-size: 0.65rem; letter-spacing: 0.03em }
}

/* Beside the fields, a large pool would break inside its digits. */
@container (width < 19em) {
  .need { grid-column: 1 / -1 }
  .need small { display: inline-block; margin-inline-start: 0.5rem }
}

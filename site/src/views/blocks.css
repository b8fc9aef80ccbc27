ul {
  margin: 0;
  padding: 0;
  border-top: 1px solid var(--border);
  list-style: none;
  outline: none;
  container-type: inline-size;
}

li { margin: 0; padding-block: 0.7rem 0.85rem; border-bottom: 1px solid var(--border) }

.fields {
  display: grid;
  grid-template-columns: minmax(0, 1fr) var(--questions-width) max-content 7rem var(--icon-button-width);
  align-items: center;
  gap: 0.35rem 0.5rem;
}

.fields :global(.title-field) { margin-inline-start: -0.5rem }
select { width: 100% }
.cost { text-align: end; line-height: 1.3; font-variant-numeric: tabular-nums }
.cost small { display: block }

.audience { display: flex; flex-wrap: wrap; align-items: center; gap: 0.3rem; margin-top: 0.45rem }

.audience button {
  gap: 0.3rem;
  height: auto;
  min-height: 1.65rem;
  max-width: 100%;
  padding: 0.1rem 0.55rem;
  border: 1px solid var(--border);
  border-radius: 1rem;
  background: none;
  box-shadow: none;
  color: var(--muted-foreground);
  font-size: 0.76rem;
  white-space: normal;
  overflow-wrap: anywhere;
}

.audience button:hover { border-color: var(--tone) }
.audience .swatch { margin: 0; border: 1.5px solid var(--tone); background: none }
.audience [aria-pressed="true"] .swatch { background: var(--tone) }

.audience button[aria-pressed="true"] {
  border-color: var(--tone);
  background: color-mix(in oklab, var(--tone) 18%, var(--card));
  color: var(--foreground);
}

@container (width < 44em) {
  .fields { grid-template-columns: var(--questions-width) minmax(0, 1fr) 7rem var(--icon-button-width) }
  .fields :global(:is(.title-field, .printed-name)) { grid-column: 1 / 3 }
  .fields :global(.field) { grid-area: 2 / 1 }
  .cost { grid-area: 1 / 3 }
  .fields button { grid-area: 1 / 4 }
  select { grid-column: 2 / -1 }
}

/* There's no room for the kind of question beside their number. */
@container (width < 24.5em) {
  .fields { grid-template-columns: var(--questions-width) minmax(0, 1fr) var(--icon-button-width) }
  .fields button { grid-area: 1 / 3 }
  .cost { grid-area: 2 / 2 / auto / -1 }
  select { grid-column: 1 / -1 }
}

@media (width < 42rem) { .audience button { min-height: 2rem } }

.amount { display: flex; flex-wrap: wrap; align-items: end; gap: 0.5rem 1.25rem }
.amount label { flex: 0 0 var(--budget-width); grid-template-columns: minmax(0, 1fr); gap: 0.3rem; font-weight: 600 }
.amount .standing { flex: 1 1 15rem; padding-bottom: 0.35rem }

.least-targets {
  display: grid;
  grid-template-columns: repeat(auto-fill, minmax(min(17rem, 100%), 1fr));
  gap: 0.5rem 2.5rem;
  margin-top: 0.6rem;
}

.least-targets label { grid-template-columns: minmax(0, 1fr) var(--headcount-width); align-items: center; gap: 0.6rem }
.who { line-height: 1.3; overflow-wrap: anywhere }
.who small { display: block; padding-inline-start: 1.1rem; color: var(--muted-foreground); font-weight: 400 }

/* These fields are at the end of their rows, so a hint opens toward the start. */
.least-targets :global(.hint) { inset-inline: auto 0 }

p { font-size: 0.8rem }
.figure small { display: none }

/* On a phone, a row has its name and cost on one line, and its other figures below them. */
@media screen and (width < 42rem) {
  section :global(.ledger :is(table, tbody)) { display: block }
  section :global(.ledger thead), .repeated { display: none }
  section :global(.ledger tr) { display: flex; flex-wrap: wrap; padding-block: 0.55rem; border-top: 1px solid var(--border) }
  section :global(.ledger td) { flex: 1 0 21%; order: 1; padding: 0 0.4rem 0 0; border: 0; text-align: start }
  section :global(.ledger td:not(:first-child)) { min-width: max-content }
  section :global(.ledger td:first-child) { flex-basis: 50%; order: 0; font-size: 0.95rem; font-weight: 600 }
  section :global(.ledger td.row-cost) { flex: 0 0 30%; order: 0; padding: 0; font-size: 0.95rem; text-align: end }
  section :global(.ledger td:last-child) { padding: 0; text-align: end }
  .figure small { display: block; margin-top: 0.2rem; font-size: 0.72rem }
}

@media print {
  section { order: -1 }

  /* The largest amounts then fit across the page. */
  section :global(.ledger :is(th, td)) { font-size: 0.74rem }
}

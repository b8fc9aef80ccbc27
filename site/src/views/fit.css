/* It has no group's color, so that it doesn't look like the suggestion. */
.callout { grid-template-columns: minmax(0, 1fr); gap: 0.6rem }
.callout:not(.obstacle) { --tone: var(--muted-foreground) }
.callout :global(.ledger) { justify-self: stretch; margin-inline: 0; padding-inline: 0 }

/* On a phone, a pair of figures may break at its arrow, but never inside a figure. */
.callout :global(.ledger :is(th, td):not(:first-child)) { white-space: normal; overflow-wrap: normal }

dl { display: flex; flex-wrap: wrap; gap: 0.5rem 2rem; margin: 0 }
dt { color: var(--muted-foreground); font-size: 0.8rem; font-weight: 400 }
dd { margin: 0; font: 600 1.25rem/1.3 var(--font-heading) }
a { white-space: nowrap }

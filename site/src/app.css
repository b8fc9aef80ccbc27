main {
  display: grid;
  grid-template-columns: minmax(0, 1fr);
  align-items: start;
  gap: 1.25rem;
  max-width: 86rem;
  margin: 0 auto;
  padding: 1.25rem clamp(0.6rem, 2vw, 1.5rem) 3rem;
}

.work { display: grid; grid-template-columns: minmax(0, 1fr); gap: 1.25rem }
footer { padding-inline: 0.5rem; color: var(--muted-foreground); font-size: 0.8rem }

@media screen and (width >= 68rem) {
  main { grid-template-columns: minmax(0, 1fr) 27rem }

  .side {
    grid-area: 1 / 2 / span 3;
    position: sticky;
    top: calc(var(--bar-height) + 1.25rem);
    max-height: calc(100dvh - var(--bar-height) - 2rem);
    border-radius: 14px;
    overflow-y: auto;
    scrollbar-width: thin;
  }
}

/* Nothing comes between the panels on paper, for the reason that style.css gives. */
@media print {
  main, .work { gap: 0; padding: 0 }
  .side { order: -2 }
}

header {
  position: sticky;
  z-index: 5;
  top: 0;
  display: flex;
  flex-wrap: wrap;
  align-items: center;
  justify-content: end;
  gap: 0 0.25rem;
  min-height: var(--bar-height);
  padding-inline: max(clamp(0.75rem, 2vw, 1.5rem), (100% - 83rem) / 2);
  border-bottom: 1px solid var(--border);
  background: var(--paper);
}

h1 {
  display: flex;
  align-items: center;
  gap: 0.5rem;
  margin: 0 auto 0 0;
  font: 600 1.25rem/1 var(--font-heading);
  letter-spacing: 0;
}

h1 :global(svg) { color: var(--primary-text) }

/* It may break after "Quote:". If the total still doesn't fit, the buttons go below it. */
.running-total {
  flex: 1 0 min-content;
  max-width: max-content;
  margin: 0.25rem 0.5rem;
  font-weight: 600;
  line-height: 1.15;
}

.buttons { display: flex; gap: 0.25rem }

@media (width < 34rem) {
  h1 { width: min-content; font-size: 0.9rem }
  h1 :global(svg) { display: none }
}

/* The total takes the title's place, which a screen reader still has. */
@media (width < 24rem) {
  h1 { position: absolute; inset: 0; width: 1px; height: 1px; overflow: hidden; clip-path: inset(50%) }
  .running-total { margin-inline: 0 auto }
}

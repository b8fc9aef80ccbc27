header {
  position: sticky;
  z-index: 5;
  top: 0;
  display: flex;
  align-items: center;
  gap: 0.25rem;
  height: var(--bar-height);
  padding-inline: max(clamp(0.75rem, 2vw, 1.5rem), (100% - 83rem) / 2);
  border-bottom: 1px solid var(--border);
  background: var(--paper);
}

h1 {
  display: flex;
  align-items: center;
  gap: 0.5rem;
  margin: 0 auto 0 0;
  font: 600 1.25rem/1 var(--font-heading);
  letter-spacing: 0;
}

h1 :global(svg) { color: var(--primary-text) }
.running-total { margin-inline: 0.5rem; font-weight: 600; line-height: 1.15; overflow-wrap: anywhere }

@media (width < 34rem) {
  h1 { width: min-content; font-size: 0.9rem }
  h1 :global(svg) { display: none }
}

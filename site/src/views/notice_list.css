/* Quieter than the bottleneck, which has to stand out above a dozen of these. */
.callout.notice {
  padding: 0.5rem 0.75rem 0.6rem;
  border: 0;
  border-inline-start: 3px solid var(--tone);
  border-radius: 0;
  background: none;
  font-size: 0.84rem;
}

section :global(.timeline-column) { width: 54%; max-width: 0 }

.timeline { display: flex }

.timeline span {
  border-inline-end: 2px solid var(--card);
  border-radius: 5px;
  background: color-mix(in oklab, var(--tone) 32%, var(--card));
  font-size: 0.7rem;
  line-height: 1.7rem;
  text-indent: 0.3rem;
  text-overflow: ellipsis;
  white-space: nowrap;
  overflow: hidden;
  print-color-adjust: exact;
}

.timeline :not(.shared) { box-shadow: inset 0 -3px var(--tone) }
.timeline .shared { background: var(--accent) }

@media (width < 42rem) {
  section :global(.timeline-column) { width: 30% }
  .timeline span { font-size: 0 }
}

.field { position: relative; display: block; min-width: 0 }
.input { width: 100% }
input { width: 100%; min-width: 0; text-align: end; font-variant-numeric: tabular-nums }

/* The hint floats, so that nothing moves under the pointer when it goes. */
.hint {
  position: absolute;
  z-index: 2;
  inset: calc(100% + 4px) auto auto 0;
  width: max(100%, 9.5rem);
  padding: 0.4rem 0.55rem;
  border-radius: 6px;
  background: var(--destructive-fill);
  color: var(--destructive-foreground);
  line-height: 1.3;
  pointer-events: none;
}

/* The margins are half a slider's thumb, so that the marker stands over it. */
.curve { position: relative; height: 11rem; margin-inline: 8px }
svg { display: block; width: 100%; height: 100%; overflow: visible }

.screening { --area: color-mix(in oklab, var(--tone) 26%, var(--card)) }
.others { --area: var(--accent) }
polygon { fill: var(--area) }
polyline, line { fill: none; vector-effect: non-scaling-stroke }
polyline { stroke: var(--tone); stroke-width: 2.5; stroke-linejoin: round }
line { stroke: var(--foreground); stroke-dasharray: 3 3 }

.marker {
  position: absolute;
  width: 14px;
  height: 14px;
  border: 3px solid var(--tone);
  border-radius: 50%;
  background: var(--card);
  translate: -50% -50%;
}

.marker b {
  position: absolute;
  inset: auto auto 1rem 50%;
  padding: 0.1rem 0.45rem;
  border-radius: 5px;
  background: var(--foreground);
  color: var(--card);
  font-size: 0.8rem;
  white-space: nowrap;
}

.legend { display: flex; gap: 1rem; color: var(--muted-foreground); font-size: 0.8rem }
.legend .swatch { border-radius: 2px; background: var(--area) }

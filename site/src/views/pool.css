#headline h2 { font-size: clamp(1.6rem, 2.6vw, 2.3rem); line-height: 1.12 }
em { color: var(--primary-text); font-style: normal }
b { color: var(--foreground) }

figure { margin: 0 }
.unpriced svg { opacity: 0.35; filter: grayscale(1) }
.unpriced figcaption { visibility: hidden }
figcaption, #one-pool { color: var(--muted-foreground); font-size: 0.8rem }
svg { display: block; width: 100%; margin-bottom: 0.4rem }
rect { fill: var(--tone); opacity: 0.1 }
circle { fill: var(--tone) }
.tone-none { --tone: light-dark(#ddd6ca, #413c36) }

@media screen and (prefers-reduced-motion: no-preference) {
  svg { animation: sweep 1.4s ease-out }
}

@keyframes sweep {
  from { clip-path: inset(0 100% 0 0) }
  to { clip-path: inset(0) }
}

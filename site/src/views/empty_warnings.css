p { font-size: 0.84rem; overflow-wrap: anywhere; break-inside: avoid }
p:not(.alert) { font-weight: 600 }

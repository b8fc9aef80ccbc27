p { font-size: 0.84rem; overflow-wrap: anywhere; break-inside: avoid; print-color-adjust: exact }
p:not(.alert) { font-weight: 600 }

.explorer { display: flex; flex-wrap: wrap; gap: 1.25rem 2rem }
.chart { flex: 3 1 19rem; min-width: 0 }

.outcome {
  flex: 1 1 16.5rem;
  display: grid;
  align-content: space-between;
  gap: 0.75rem;
  overflow-wrap: anywhere;
}

input { display: block; width: 100%; margin: 0; --ring: var(--tone) }
.axis { display: flex; justify-content: space-between; font-size: 0.8rem }
.axis span { color: var(--muted-foreground) }

output { display: block; font: 600 2.1rem/1.15 var(--font-heading) }
dl { display: grid; grid-template-columns: auto minmax(0, 1fr); gap: 0; margin: 0 }
dt, dd { margin: 0; padding-block: 0.35rem; border-top: 1px solid var(--border); font-size: 0.84rem }
dt { color: var(--muted-foreground) }
dd { text-align: end; font-variant-numeric: tabular-nums }

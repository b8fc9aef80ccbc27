aside { gap: 0.75rem }

@media screen { aside { outline: none; box-shadow: 0 12px 32px -18px rgb(60 35 10 / 35%) } }

header { display: flex; align-items: center; justify-content: space-between; gap: 1rem }
header :global(.title-field) { margin-inline-end: -0.5rem; text-align: end }

/* On the narrowest phones, a count and its price may break apart, to keep the amounts in sight. */
@media (width < 22rem) { .product { white-space: normal; overflow-wrap: normal } }

.total {
  display: flex;
  flex-wrap: wrap;
  align-items: center;
  justify-content: space-between;
  gap: 0 0.5rem;
  padding-top: 0.75rem;
  border-top: 3px double var(--foreground);
}

.total div { flex: 1 1 7rem }
.total a { margin-inline-start: 0.5rem; font-size: 0.8rem; white-space: nowrap }
.total small { display: block; color: var(--muted-foreground) }
.total output { font: 600 2.1rem/1.1 var(--font-heading); overflow-wrap: anywhere }

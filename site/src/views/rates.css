.rates {
  display: grid;
  grid-template-columns: repeat(auto-fit, minmax(var(--rate-width), 1fr));
  align-items: start;
  gap: 1rem;
}

label { display: grid; grid-template-columns: minmax(0, 1fr); gap: 0.3rem; font-weight: 600 }
small { font-weight: 400 }

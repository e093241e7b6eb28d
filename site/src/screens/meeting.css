.vendors { display: grid; grid-template-columns: repeat(5, 1fr); gap: 0.6rem; --portrait-size: 3.5rem }

.vendors button {
  display: grid;
  justify-items: center;
  gap: 0.2rem;
  height: auto;
  padding: 0.8rem 0.4rem;
  border: 2px solid var(--rule);
  background: var(--cream);
  color: var(--ink);
  font-weight: 400;
  white-space: normal;
}

.vendors button:hover { border-color: var(--color) }
.vendors button[aria-pressed=true] { border-color: var(--color); background: color-mix(in srgb, var(--color) 14%, white) }
strong { color: var(--deep); font-family: var(--font-heading); font-size: 1.2rem }
small { color: var(--soft-ink) }

.sample span { color: var(--deep) }
.sample.sounding { background: color-mix(in srgb, var(--color) 25%, white) }

@media (max-width: 46rem) {
  .vendors { grid-template-columns: 1fr; gap: 0.4rem; --portrait-size: 2.6rem }
  .vendors button { grid-template-columns: auto 1fr; justify-items: start; gap: 0 0.8rem; padding: 0.35rem 0.7rem }
  .vendors button :global(svg) { grid-row: span 2 }
}

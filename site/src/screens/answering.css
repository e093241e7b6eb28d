.answers { display: flex; gap: 0.4rem; justify-content: center; margin: 0; padding: 0; list-style: none }

.answers li {
  display: grid;
  flex: 0 1 3.2rem;
  place-items: center;
  aspect-ratio: 1;
  margin: 0;
  border: 2px solid var(--rule);
  border-radius: 50%;
  color: var(--soft-ink);
  transition: box-shadow 0.2s, background 0.15s;
}

.answers .answered { border-color: var(--ink); background: var(--ink); color: var(--cream); font-size: 1.3rem }
.answers [aria-current=true] { border-color: var(--ink); box-shadow: 0 0 0 4px var(--color) }

.choices { display: grid; grid-template-columns: 1fr 1fr; gap: 0.8rem; width: min(100%, 28.4rem); margin: 0 auto; scroll-margin-bottom: 1rem }

.choices button {
  height: 6.5rem;
  border: 2px solid var(--ink);
  border-radius: 1.2rem;
  background: var(--cream);
  box-shadow: 0 4px 0 var(--ink);
  color: var(--ink);
  font: 700 1.8rem var(--font-heading);
  touch-action: manipulation;
  transition: opacity 0.2s;
}

.choices button:active { translate: 0 3px; box-shadow: 0 1px 0 var(--ink) }
.choices [aria-disabled=true] { opacity: 0.35 }

.shield { position: fixed; z-index: 2 }

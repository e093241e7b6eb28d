.panels { display: grid; grid-template-columns: 5fr 6fr; gap: 1rem }
section { display: grid; align-content: space-between; gap: 0.3rem; padding: 1rem }
h3 { margin-bottom: 0.3rem }
small { color: var(--soft-ink) }
.figure { font-variant-numeric: tabular-nums; text-align: end }

.finding { display: grid; grid-template-columns: 3.2rem 1fr 4.2rem; align-items: center; gap: 0.2rem 0.5rem }
.finding p { grid-column: 1 / -1; margin: 0; color: var(--soft-ink); font-size: 0.85rem }
.bar { position: relative; height: 1.1rem; border-radius: 1rem; background: #f1e6d2 }
.bar div { height: 100%; border-radius: inherit; background: #a8989a }
.bar::after { content: ""; position: absolute; inset: -3px auto -3px 50%; border-left: 2px solid var(--ink) }
.best .bar div { background: var(--color) }
.best .figure { font-weight: 700 }

.hour { display: grid; grid-template-columns: 12rem minmax(0, 1fr) 2rem; align-items: center; font-size: 0.875rem; --call-columns: repeat(8, minmax(0, 1fr)) }
.hour small { display: inline-block; width: 3rem }

@media (forced-colors: active) {
  .bar { background: none; outline: 1px solid var(--ink) }
  .bar div { background: color-mix(in srgb, var(--ink) 50%, var(--cream)) }
  .best .bar div { background: var(--deep) }
}

@media (max-width: 56rem) {
  .panels { grid-template-columns: minmax(0, 1fr) }
  .finding { margin-block: 0.4rem }
}

@media (max-width: 32rem) {
  .hour { grid-template-columns: minmax(0, 1fr) 2rem; margin-bottom: 0.3rem }
  .hour > span:first-child { grid-column: 1 / -1 }
}

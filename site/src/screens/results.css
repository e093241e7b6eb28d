.panels { display: grid; grid-template-columns: 5fr 6fr; gap: 1rem }
section { display: grid; align-content: space-between; gap: 0.3rem; padding: 1rem; border: 1px solid var(--rule); border-radius: 1rem; background: var(--cream) }
h3 { margin-bottom: 0.3rem }
small { color: var(--soft-ink) }
.figure { font-variant-numeric: tabular-nums; text-align: end }

.finding { display: grid; grid-template-columns: 3.2rem 1fr 4.2rem; align-items: center; gap: 0.2rem 0.5rem }
.finding p { grid-column: 1 / -1; margin: 0; color: var(--soft-ink); font-size: 0.85rem }
.bar { position: relative; height: 1.1rem; border-radius: 1rem; background: #f1e6d2 }
.bar div { height: 100%; border-radius: inherit; background: #a8989a }
.bar::after { content: ""; position: absolute; inset: -3px auto -3px 50%; border-left: 2px solid var(--ink) }
.best .bar div { background: var(--color) }
.best .figure { font-weight: 700 }

.hour { display: grid; grid-template-columns: 12rem minmax(0, 1fr) 2rem; align-items: center; font-size: 0.875rem; --call-columns: repeat(8, minmax(0, 1fr)) }
.hour small { display: inline-block; width: 3rem }

.legend { display: flex; flex-wrap: wrap; gap: 0.1rem 0.9rem; margin: 0.4rem 0 0; padding: 0; font-size: 0.8rem; list-style: none }
.legend li { display: flex; align-items: center; gap: 0.3rem; margin: 0 }
.legend li::before { content: ""; width: 0.8rem; height: 0.8rem; border-radius: 50%; background: var(--color) }
.legend .possible::before { background: var(--faint) }
.legend .astray::before { background: #ddd5cc }
.legend .silent::before { border: 2px dashed #b3a59c; background: none }

@media (forced-colors: active) {
  .bar { background: none; outline: 1px solid var(--ink) }
  .bar div { background: color-mix(in srgb, var(--ink) 50%, var(--cream)) }
  .best .bar div { background: var(--deep) }
  .legend li::before { box-shadow: 0 0 0 1px var(--ink) }
  .legend .possible::before { box-shadow: inset 0 0 0 2px var(--deep) }
  .legend .silent::before { border-color: var(--ink); box-shadow: none }
}

@media (max-width: 56rem) {
  .panels { grid-template-columns: minmax(0, 1fr) }
  .finding { margin-block: 0.4rem }
}

@media (max-width: 32rem) {
  .hour { grid-template-columns: minmax(0, 1fr) 2rem; margin-bottom: 0.3rem }
  .hour > span:first-child { grid-column: 1 / -1 }
}

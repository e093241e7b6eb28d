.score { --who-width: 11.5rem; --portrait-size: 2.3rem; padding: 0.4rem 0.8rem 0.6rem }
.line { display: grid; grid-template-columns: var(--who-width) minmax(0, 1fr); align-items: center; height: 3.2rem }

.who { display: grid; grid-template-columns: auto 1fr; align-items: center; column-gap: 0.55rem; line-height: 1.1 }
.who :global(svg) { grid-row: span 2 }
.who strong { color: var(--deep); font: 700 1.1rem/1.1 var(--font-heading) }
.who small { color: var(--soft-ink); font-size: 0.75rem }
.you strong { color: var(--ink) }

ol { display: grid; grid-template-columns: var(--call-columns, none); grid-auto-flow: column; grid-auto-columns: minmax(0, 1fr); margin: 0; padding: 0; list-style: none }
li { display: grid; grid-template-columns: minmax(0, 1fr); place-items: center; margin: 0 }

.legend { display: flex; flex-wrap: wrap; gap: 0.1rem 0.9rem; margin: 0.4rem 0 0; padding: 0; font-size: 0.8rem; list-style: none }
.legend li { display: flex; align-items: center; gap: 0.3rem; margin: 0 }
.legend li::before { content: ""; width: 0.8rem; height: 0.8rem }

/* The legend's dots are the marks made smaller, so each rule for how a mark looks covers both. */
.mark { position: relative; display: grid; place-items: center; width: min(2rem, 86%); aspect-ratio: 1; color: var(--on-color) }
.mark, .legend li::before { border-radius: 50%; background: var(--color) }
.mark.missed, .legend .missed::before { border: 2px dashed var(--unanswered); background: none }
.vendor-unknown { --color: var(--astray); --on-color: var(--dark) }
.wrong::after { content: "×"; position: absolute; top: -0.25rem; right: -0.25rem; width: 0.9rem; border-radius: 50%; background: var(--ink); color: white; font: 700 0.75rem/0.9rem sans-serif; text-align: center }

.calls { height: 2.9rem; border-radius: 0.7rem; background: color-mix(in srgb, var(--color) 12%, transparent); color: var(--deep) }
.call { position: relative; display: grid; place-items: center; width: min(4.2rem, 76%); height: 2.3rem; padding: 0 4%; border-radius: 0.6rem; --beads-height: 2rem }
.followed { background: var(--color); box-shadow: 0 0 0 2px var(--ink); color: var(--on-color) }

.stalls { position: relative }
.overlay { position: absolute; inset: 0 0 0 var(--who-width); pointer-events: none }
.overlay svg { width: 100%; height: 100% }
.thread { fill: none; stroke: var(--ink); stroke-width: 3; stroke-linecap: round; vector-effect: non-scaling-stroke }
.playhead { fill: var(--ink); opacity: 0.12; transition: x 0.25s }
.lost { stroke-dasharray: 0 8; opacity: 0.45 }

.mark.possible, .legend .possible::before, .call.possible { background: var(--faint); color: var(--deep) }
.call.possible { box-shadow: 0 0 0 2px color-mix(in srgb, var(--ink) 25%, var(--cream)) }
.thread.possible { opacity: 0.25 }

/* A tint isn't enough in a high-contrast theme, so there a possible slip is a ring. */
@media (forced-colors: active) {
  .mark, .legend li::before { box-shadow: 0 0 0 1px var(--ink) }
  .mark.missed, .legend .missed::before { border-color: var(--ink); box-shadow: none }
  .wrong::after { color: var(--cream) }
  .calls { background: color-mix(in srgb, var(--color) 22%, transparent) }
  .mark.possible, .legend .possible::before, .call.possible { box-shadow: inset 0 0 0 2px var(--deep); color: var(--ink) }
  .thread.possible, .lost { opacity: 0.55 }
  .playhead { opacity: 0.25 }
}

@media (max-width: 46rem) {
  .score { --who-width: 5.6rem; padding-inline: 0.5rem }
  .who { grid-template-columns: 1fr }
  .who :global(svg) { display: none }
  .who small { font-size: 0.65rem }
}

/* On a phone the beads are too small to read, so an arrow takes their place. */
.tune { display: contents }
.call > :global(svg) { display: none }

@media (max-width: 40rem) {
  .tune { display: none }
  .call { padding: 0 }
  .call > :global(svg) { display: block; width: min(1.5rem, 100%); height: auto; stroke-width: 3 }
}
